import ../rules/field { Field }
import ../rules/units { Quantity, Unit }

// The control that suits a field: its list to pick from, or a box with its unit.
pub view ValueInput(applied: Field, label: Str, text: Text, on.change: Text) {
  match applied.allowed {
    :choices(choices) => <select aria-label={label} value={text} on.change={on.change(value)}>
      <option value="">"Choose…"</option>
      for choice in choices { <option value={choice}>{choice}</option> }
    </select>
    :numbers(range) => <span class="input">
      <input aria-label={label} value={text} on.input={on.change(value)}/>
      // The field's unit only applies while no other is typed.
      if (Quantity.read(text)?.unit else Unit.plain) == :plain { <span>{range.unit.symbol}</span> }
    </span>
    :any_text => <input aria-label={label} value={text} on.input={on.change(value)}/>
  }
}
