// The words and bits that a thing has. Values, parts and tags all get theirs from here.
import ./memory { Span }
import ./project { Bit, Part, Quantity, Role }

pub type Kind = bit(Bit) | number(Quantity)

pub fn Kind.words(self) -> Size {
  match self {
    :bit(_) => 1
    :number(quantity) => quantity.format.words
  }
}

// A bit or a number, at its place in the memory.
pub data Slot { address: Size, kind: Kind }

pub fn Slot.span(self) -> Span { Span { start: @address, end: @address + @kind.words() } }

// A number has all the bits of its words.
pub fn Slot.has_bit(self, bit: Bit) -> Bool {
  if @kind is :bit(own) { own == bit } else { true }
}

pub fn part_slot(part: Part, base: Size) -> Slot {
  kind: Kind = match part.role {
    :state(bit) | :alarm(bit) => :bit(bit)
    :number(quantity) => :number(quantity)
  }

  Slot { address: base + part.offset, kind }
}

// Claims count a part's words by this, so that they don't rest on the code above.
pub spec fn words_of(role: Role) -> Int {
  if role is :number(quantity) { quantity.format.words } else { 1 }
}
