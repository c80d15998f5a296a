// Fields that several forms share. Each shows what's in the project, so an entry that's refused
// goes back to what it was.
import fields
import unicode
import ../rules/entry { in_range }
import ../rules/project { Format, Quantity }
import ../rules/rate { Rate }
import ../state/workspace

pub view NameInput(name: Text, on.rename: Text, ...input) {
  fn finish(typed: Str) {
    trimmed = unicode.trim(typed)
    if trimmed.is_empty() { workspace.refuse("A name can't be blank.") } else { on.rename(trimmed) }
  }

  <input maxlength="40" autocomplete="off" value={name} on.change={finish(value)} .../>
}

// The field takes any whole number, since one that's tied to a T could only say "This isn't valid."
pub view NumberInput<T: fields.Fields + Shown + Copy + Owned>(number: T, on.enter: T, ...input) {
  fn finish(typed: Int) {
    on.enter(in_range<T>(typed) catch refusal { return workspace.refuse(refusal.reason) })
  }

  shown = "{number}".to_int() else panic("T is an Int with a range")

  <input value={shown} on.change={finish(value)} .../>
}

pub view RatePicker(label: Str, rate: Rate, on.pick: Rate) {
  <div class="rates" role="group" aria-label={label}>
    <span aria-hidden="true">{label}</span>
    for choice in Rate.all {
      <button
        class="small"
        data-rate={choice}
        aria-pressed={choice == rate}
        on.click={on.pick(choice)}
      >
        {choice.label}
      </button>
    }
  </div>
}

pub view QuantityFields(quantity: Quantity, on.edit: Quantity) {
  fn set_range(low: Int, high: Int) {
    if low >= high {
      return workspace.refuse("The minimum has to be less than the maximum.")
    }

    on.edit(Quantity { ..quantity, low, high })
  }

  <label class="format">
    "Format"
    <select value={quantity.format} on.change={on.edit(Quantity { ..quantity, format: value })}>
      for format in Format.all { <option value={format.name}>{format.label}</option> }
    </select>
  </label>
  <div class="range">
    <label>
      "Minimum" <NumberInput number={quantity.low} on.enter={set_range(value, quantity.high)}/>
    </label>
    <label>
      "Maximum" <NumberInput number={quantity.high} on.enter={set_range(quantity.low, value)}/>
    </label>
    <label>
      "Unit"
      <input
        maxlength="8"
        value={quantity.unit}
        on.change={on.edit(Quantity { ..quantity, unit: value.trim() })}
      />
    </label>
  </div>
}
