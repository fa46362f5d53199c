// Numbers lists in the order that they're first seen.

pub type Numbering<T: Key + Copy + Owned> { numbers: Map<List<T>, u32> = Map() }
  claim every at, entry in @numbers.entry_list() { entry.value == at }

pub spec fn Numbering.lists(self) -> [List<T>] { @numbers.entry_list().map(entry => entry.key) }

pub fn Numbering.new() -> Numbering<T> { Numbering {} }

pub inline fn Numbering.number(edit self, list: [T]) -> u32 {
  claim (old self).lists().is_prefix_of(@lists())
  claim result < @lists().size and @lists()[result] == list

  @numbers.get_or_insert(list, u32(@numbers.size))
}

pub fn Numbering.in_order(self) -> List<List<T>> {
  claim result == @lists()

  @numbers.keys()
}
