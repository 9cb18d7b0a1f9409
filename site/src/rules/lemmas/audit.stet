part of audit

proof fn one_more_finding(
  lines: [Entry],
  more: [Entry],
  found: [Finding],
  finding: Finding,
  topic: Topic,
) {
  require lists(lines, found, topic) and more.size == finding.keys(topic).size
  require every at, line in more {
    line.sku == finding.sku and line.field_key == finding.keys(topic)[at]
  }

  claim lists(lines + more, found + [finding], topic)
}
