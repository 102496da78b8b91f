// The script heap's strings. Each is stored once and known by a number, so that properties compare
// names as numbers. A string is forgotten with its last use, or the table itself would leak.

type Entry { text: Text, uses: Size }

pub type Strings { ids: Map<Text, u32>, entries: List<Entry>, vacant: List<u32> }

pub fn Strings.new() -> Strings { Strings { ids: Map(), entries: [], vacant: [] } }

pub fn Strings.count(self) -> Size { @ids.size }

pub fn Strings.find(self, text: Str) -> u32? { @ids.get(text) }

pub fn Strings.text(self, id: u32) -> Str { @entries[id].text }

// Counts one more use of a string, and returns its number.
pub fn Strings.acquire(edit self, text: Str) -> u32 {
  if @find(text) is some(known) {
    @entries[known].uses += 1
    return known
  }

  id = @vacant.pop() else {
    @entries.push(Entry { text: "", uses: 0 })
    u32(@entries.size - 1)
  }

  @entries[id] = Entry { text, uses: 1 }
  @ids[text] = id
  id
}

pub fn Strings.release(edit self, id: u32) {
  edit entry = @entries[id]
  entry.uses -= 1
  if entry.uses > 0 { return }
  @ids.swap_remove(replace(edit entry.text, ""))
  @vacant.push(id)
}
