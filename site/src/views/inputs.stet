// Fields that several forms share. Each shows what's in the project, so an entry that's refused
// goes back to what it was.
import locale
import ../rules/entry { Ranged, read_bound, read_name, read_whole, with_scale }
import ../rules/project { Bound, Format, Quantity, bound_text }
import ../rules/rate { Rate }
import ../state/workspace

pub view NameInput(name: Text, longest: Int? = 40, on.rename: Text, ...input) {
  fn finish(typed: Str) {
    on.rename(read_name(typed) catch refusal { return workspace.refuse(refusal.reason) })
  }

  <input maxlength={longest} autocomplete="off" value={name} on.change={finish(value)} .../>
}

pub fn read_number<T: Ranged>(typed: Str) -> T { read_whole<T>(typed, locale.decimal_mark()) }

// The field takes any text, since one that's tied to a number could only say "This isn't valid."
pub view NumberInput<T: Ranged + Shown + Copy>(number: T, on.enter: T, ...input) {
  fn finish(typed: Str) {
    on.enter(read_number<T>(typed) catch refusal { return workspace.refuse(refusal.reason) })
  }

  <input autocomplete="off" inputmode="numeric" value="{number}" on.change={finish(value)} .../>
}

view BoundInput(bound: Bound, on.enter: Bound) {
  fn finish(typed: Str) {
    on.enter(read_bound(typed) catch refusal { return workspace.refuse(refusal.reason) })
  }

  <input autocomplete="off" value={bound_text(bound)} on.change={finish(value)}/>
}

pub view RatePicker(label: Str, rate: Rate, on.pick: Rate) {
  <div class="rates" role="group" aria-label={label}>
    <span aria-hidden="true">{label}</span>
    for choice in Rate.all {
      <button
        class="small"
        data-rate={choice}
        aria-pressed={choice == rate}
        on.click={on.pick(choice)}
      >
        {choice.label}
      </button>
    }
  </div>
}

pub view QuantityFields(quantity: Quantity, is_bound: Bool = false, on.edit: Quantity) {
  fn set_range(low: Bound, high: Bound) {
    on.edit(with_scale(quantity, low, high) catch refusal {
      return workspace.refuse(refusal.reason)
    })
  }

  <label class="format">
    "Format"
    <select
      disabled={is_bound}
      value={quantity.format}
      on.change={on.edit(Quantity { ..quantity, format: value })}
    >
      for format in Format.all { <option value={format.name}>{format.label}</option> }
    </select>
  </label>
  <div class="range">
    <label>
      "Minimum" <BoundInput bound={quantity.low} on.enter={set_range(value, quantity.high)}/>
    </label>
    <label>
      "Maximum" <BoundInput bound={quantity.high} on.enter={set_range(quantity.low, value)}/>
    </label>
    <label>
      "Unit"
      <input
        maxlength="8"
        value={quantity.unit}
        on.change={on.edit(Quantity { ..quantity, unit: value.trim() })}
      />
    </label>
  </div>
}
