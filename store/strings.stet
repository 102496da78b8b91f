// The script heap's strings. Each is stored once and known by a number, so that properties compare
// names as numbers. A string is forgotten with its last use, or the table itself would leak.

type CountedText { text: Text, uses: Size }

pub type Strings { ids: Map<Text, u32>, texts: List<CountedText>, vacant: List<u32> }
  claim @texts.size <= 1 << 32
  // A string that's in use has one number.
  claim every text, id in @ids {
    id < @texts.size and @texts[id].text == text and @texts[id].uses > 0
  }
  claim every id, counted in @texts { counted.uses == 0 or @ids.get(counted.text) == u32(id) }
  claim every id in @vacant { id < @texts.size and @texts[id].uses == 0 }
  claim every j in 0..@vacant.size {
    every i in 0..j { @vacant[i] != @vacant[j] }
  }

pub spec fn Strings.uses(self, id: Int) -> Int {
  if 0 <= id < @texts.size { @texts[id].uses } else { 0 }
}

pub spec fn Strings.bytes(self, id: Int) -> [u8] {
  if 0 <= id < @texts.size { @texts[id].text.bytes } else { [] }
}

// Each number that's in use both now and earlier stands for the same string.
pub spec fn Strings.keeps_texts(self, earlier: Strings) -> Bool {
  every id: Int {
    if @uses(id) > 0 and earlier.uses(id) > 0 { @bytes(id) == earlier.bytes(id) }
  }
}

pub fn Strings.new() -> Strings { Strings { ids: Map(), texts: [], vacant: [] } }

pub fn Strings.count(self) -> Size { @ids.size }

pub fn Strings.find(self, text: Str) -> u32? {
  claim if result is some(id) { @uses(id) > 0 and @bytes(id) == text.bytes }
  claim every id: u32 {
    if @uses(id) > 0 and @bytes(id) == text.bytes { result == id }
  }

  @ids.get(text)
}

pub fn Strings.text(self, id: u32) -> Str { @texts[id].text }

// Counts one more use of a string, and returns its number.
pub fn Strings.acquire(edit self, text: Str) -> u32 {
  claim @bytes(result) == text.bytes and @keeps_texts(old self)
  claim every id: Int { @uses(id) == (old self).uses(id) + Int(id == result) }

  if @find(text) is some(known) {
    @texts[known].uses += 1
    return known
  }

  id = @vacant.pop() else {
    @texts.push(CountedText { text: "", uses: 0 })
    u32(@texts.size - 1)
  }

  @texts[id] = CountedText { text, uses: 1 }
  @ids[text] = id
  id
}

pub fn Strings.release(edit self, id: u32) {
  claim @keeps_texts(old self)
  claim every other: Int { @uses(other) == (old self).uses(other) - Int(other == id) }

  edit counted = @texts[id]
  counted.uses -= 1
  if counted.uses > 0 { return }
  @ids.swap_remove(replace(edit counted.text, ""))
  @vacant.push(id)
}
