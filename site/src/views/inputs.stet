// Fields that several forms share. Each shows what's in the project, so an entry that's refused
// goes back to what it was.
import fields
import locale
import unicode
import ../rules/entry { BadEntry, in_range, read_bound, whole_number }
import ../rules/project { Bound, Format, Quantity, bound_text }
import ../rules/rate { Rate }
import ../state/workspace

pub view NameInput(name: Text, longest: Int? = 40, on.rename: Text, ...input) {
  fn finish(typed: Str) {
    trimmed = unicode.trim(typed)
    if trimmed.is_empty() { workspace.refuse("A name can't be blank.") } else { on.rename(trimmed) }
  }

  <input maxlength={longest} autocomplete="off" value={name} on.change={finish(value)} .../>
}

// T decides what's accepted. `least` and `most` are its range, which a refusal can't ask it for.
pub fn read_number<T: fields.Fields + Owned>(typed: Str, most: Int, least: Int = 0) -> T {
  number = whole_number(typed, locale.decimal_mark())
    else fail BadEntry { reason: "This field takes a whole number from {least} to {most}." }
  in_range<T>(number)
}

// The field takes any text, since one that's tied to a number could only say "This isn't valid."
pub view NumberInput<T: fields.Fields + Shown + Copy + Owned>(
  number: T,
  most: Int,
  least: Int = 0,
  on.enter: T,
  ...input,
) {
  fn finish(typed: Str) {
    on.enter(read_number<T>(typed, most, least: least) catch refusal {
      return workspace.refuse(refusal.reason)
    })
  }

  <input autocomplete="off" value="{number}" on.change={finish(value)} .../>
}

view BoundInput(bound: Bound, on.enter: Bound) {
  fn finish(typed: Str) {
    on.enter(read_bound(typed) catch refusal { return workspace.refuse(refusal.reason) })
  }

  <input autocomplete="off" value={bound_text(bound)} on.change={finish(value)}/>
}

pub view RatePicker(label: Str, rate: Rate, on.pick: Rate) {
  <div class="rates" role="group" aria-label={label}>
    <span aria-hidden="true">{label}</span>
    for choice in Rate.all {
      <button
        class="small"
        data-rate={choice}
        aria-pressed={choice == rate}
        on.click={on.pick(choice)}
      >
        {choice.label}
      </button>
    }
  </div>
}

pub view QuantityFields(quantity: Quantity, is_bound: Bool = false, on.edit: Quantity) {
  fn set_range(low: Bound, high: Bound) {
    if low >= high {
      return workspace.refuse("The minimum has to be less than the maximum.")
    }

    on.edit(Quantity { ..quantity, low, high })
  }

  <label class="format">
    "Format"
    <select
      disabled={is_bound}
      value={quantity.format}
      on.change={on.edit(Quantity { ..quantity, format: value })}
    >
      for format in Format.all { <option value={format.name}>{format.label}</option> }
    </select>
  </label>
  <div class="range">
    <label>
      "Minimum" <BoundInput bound={quantity.low} on.enter={set_range(value, quantity.high)}/>
    </label>
    <label>
      "Maximum" <BoundInput bound={quantity.high} on.enter={set_range(quantity.low, value)}/>
    </label>
    <label>
      "Unit"
      <input
        maxlength="8"
        value={quantity.unit}
        on.change={on.edit(Quantity { ..quantity, unit: value.trim() })}
      />
    </label>
  </div>
}
