// Reads a list of networks, such as 10,20-29, wherever it's written: on a port, in a need or after
// `--only`. The answers are the networks' positions in the lab.
import ./lab { Network }

// It's up to the caller to say where the list was.
pub data BadList { message: Text }

// The position of each declared network, by its ID.
pub type Declared { positions: Map<Int, Size> = Map() }

pub fn Declared.new(networks: [Network] = []) -> Declared {
  var declared = Declared {}
  for network in networks { declared.add(network.id) }
  declared
}

pub fn Declared.has(self, id: Int) -> Bool { @positions.has(id) }

// Networks have to be added in the lab's order.
pub fn Declared.add(edit self, id: Int) { @positions[id] = @positions.size }

// A port's list may have spaces, and may be `none`. Returns none if the words hold no list at all.
pub fn Declared.read_port_list(self, words: [Text]) -> Set<Int>? {
  items = words.flat_map(word => items_in(word))
  if items.is_empty() { return none }
  if items == ["none"] { Set<Int>() } else { @read_items(items) }
}

// A need's list, or one after `--only`, is a single word. Returns its networks in the lab's order.
pub fn Declared.read_word(self, word: Str) -> List<Int> {
  items = items_in(word)
  if items.is_empty() or items.has("none") {
    fail BadList {
      message: "expected `all`, or IDs and ranges such as 10,20-29, but found `{word}`",
    }
  }

  @read_items(items).keys().sorted()
}

pub fn read_id(word: Str) -> Int {
  word.parse_digits(10) else fail BadList { message: "`{word}` isn't a network's ID, such as 10" }
}

fn items_in(word: Str) -> List<Text> {
  word.split(',').map(item => "{item}").filter(item => not item.is_empty())
}

fn Declared.read_items(self, items: [Text]) -> Set<Int> {
  if items == ["all"] { return Set.of(@in_range(0, Int.max_value())) }

  var listed = Set<Int>()
  for item in items {
    if item == "all" or item == "none" { fail BadList { message: "`{item}` has to stand alone" } }
    if item.cut('-') is (low, some(high)) and not low.is_empty() and not high.is_empty() {
      found = @in_range(read_id(low), read_id(high))
      if found.is_empty() {
        fail BadList { message: "no network is declared in the range {item}" }
      }

      listed.extend(found)
    } else {
      id = read_id(item)
      listed.add(@positions.get(id) else fail BadList { message: "network {id} isn't declared" })
    }
  }

  listed
}

fn Declared.in_range(self, low_id: Int, high_id: Int) -> List<Int> {
  @positions.filter_map((id, network) => if low_id <= id <= high_id { Int(network) } else { none })
}
