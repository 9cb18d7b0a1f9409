// The old words that are remembered for a field, each with a way to forget it.
import icons { Icon }
import ../rules/change { Change }
import ../rules/field { Key }
import ../workspace

pub view OldWords(field_key: Key) {
  live names = workspace.shop.vocabulary.old_names_of(field_key)
  live values = workspace.shop.vocabulary.old_values_of(field_key).values()

  if not @names.is_empty() {
    <div class="tags old-words">
      <small>"Old names"</small>
      for it in @names key it.was {
        <OldWord text={it.was} what="the name {it.was}" forgetting={:forget_name(it.was)}/>
      }
    </div>
  }
  if not @values.is_empty() {
    <div class="tags old-words">
      <small>"Old values"</small>
      for it in @values key it.was {
        <OldWord
          text="{it.was} → {it.now}"
          what="the value {it.was}"
          forgetting={:forget_value(field_key, it.was)}
        />
      }
    </div>
  }
}

view OldWord(text: Str, what: Str, forgetting: Change) {
  <span class="old-word">
    <span>{text}</span>
    <button
      class="plain"
      aria-label="Forget {what}"
      data-tip="Forget"
      on.click={workspace.apply(forgetting, "Forgot {what}.")}
    >
      <Icon name={icons.x}/>
    </button>
  </span>
}

// Old words outlast their field's last rule and value, and have to be found to be forgotten.
pub view Leftovers() {
  live gone =
    workspace.shop.vocabulary.subjects().filter((key, _) => not workspace.shop.has_label(key))

  if not @gone.is_empty() {
    <section class="leftovers">
      <h3>"Remembered for fields that have gone"</h3>
      for key, name in @gone key key {
        <div class="row"><strong>{name}</strong><OldWords field_key={key}/></div>
      }
    </section>
  }
}
