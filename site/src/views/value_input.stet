import ../rules/field { Field }

// The control that suits a field: its list to pick from, or a box with its unit.
pub view ValueInput(applied: Field, label: Str, text: Text, on.change: Text) {
  match applied.allowed {
    :choices(choices) => <select aria-label={label} value={text} on.change={on.change(value)}>
      <option value="">"Choose…"</option>
      for choice in choices { <option value={choice}>{choice}</option> }
    </select>
    :numbers(range) => <span class="input">
      <input aria-label={label} value={text} on.input={on.change(value)}/>
      <span>{range.unit.symbol}</span>
    </span>
    :any_text => <input aria-label={label} value={text} on.input={on.change(value)}/>
  }
}
