// The settings of one part of a motor block.
import icons { Icon }
import ../rules/project { Part, Role }
import ../rules/rate { Rate }
import ../state/blocks
import ./inputs { NameInput, NumberInput, QuantityFields }

pub view PartRow(block_id: Int, part: Part) {
  fn set_role(role: Role) { blocks.change_part(block_id, part.id, it => it.role = role) }

  <div class="part" role="group" aria-label={part.name} data-part={part.id}>
    <label>
      {part.role.label()}
      <NameInput
        name={part.name}
        on.rename={blocks.change_part(block_id, part.id, it => it.name = value)}
      />
    </label>
    <label>
      "Offset"
      <NumberInput
        name="offset"
        number={part.offset}
        on.enter={blocks.change_part(block_id, part.id, it => it.offset = value)}
      />
    </label>
    if part.role is :alarm(_) {
      <label>"Read every" <input disabled value="The alarm rate"/></label>
    } else {
      <label>
        "Read every"
        <select
          name="rate"
          value={part.rate}
          on.change={blocks.change_part(block_id, part.id, it => it.rate = value)}
        >
          <option value="">"Motor's rate"</option>
          for rate in Rate.all { <option value={rate.name}>{rate.label}</option> }
        </select>
      </label>
    }
    <div class="details">
      match part.role {
        :state(bit) | :alarm(bit) => <label class="bit">
          "Bit"
          <NumberInput name="bit" number={bit} on.enter={set_role(part.role.with_bit(value))}/>
        </label>
        :number(quantity) => <QuantityFields
          quantity={quantity}
          on.edit={set_role(:number(value))}
        />
      }
    </div>
    <button
      class="ghost icon small"
      aria-label="Delete {part.name}"
      data-tip="Delete"
      on.click={blocks.change(block_id, it => it.parts.retain(other => other.id != part.id))}
    >
      <Icon name={icons.trash}/>
    </button>
  </div>
}
