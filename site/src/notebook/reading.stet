// Reads a notebook from the text that was saved, which may be damaged.
part of notebook

// Reads a saved notebook. A bad field costs only itself, since the next save writes over whatever
// isn't read here. Returns none if the text isn't even a JSON object.
pub fn read(text: Str) -> Notebook? {
  claim if json.try_decode<Notebook>(text) is some(whole) { result == whole }

  json.try_decode<Notebook>(text) else salvage(text)
}

pub proof fn reads_back(book: Notebook) { claim read(json.encode(book)) == book }

fn salvage(text: Str) -> Notebook? {
  lenient = json.Options { allow_duplicates: true, keep_deeper_raw: true }
  doc = json.parse_with(text, lenient) catch _ { return none }
  if doc.root().value() is not :object(_) { return none }

  pressed = list_at(doc.at("pressed"), entry_at)
  open_hints = by_order_at(doc.at("told"), open_hint_at)
  Notebook {
    open_order: order_number_at(doc.at("open_order")) else 1,
    drafts: by_order_at(doc.at("drafts"), text_at),
    greenhouse: text_at(doc.at("greenhouse")) else "",
    uprooted: list_at(doc.at("uprooted"), text_at),
    pressed,
    hint_counts: restored(
      by_order_at(doc.at("hint_counts"), hint_count_at),
      most_hints_shown(open_hints, pressed),
    ),
    open_hints,
  }
}

// A count that could be read stands. One that's lost starts again from what the notebook shows.
fn restored(readable: Map<Int, HintCount>, shown: Map<Int, HintCount>) -> Map<Int, HintCount> {
  Map.of(
    shown.keys() + readable.keys(),
    number => (number, readable.get(number) else shown[number]),
  )
}

// The most hints that each order is known to have had, from its own hint and from its specimens.
fn most_hints_shown(open_hints: Map<Int, OpenHint>, pressed: [Entry]) -> Map<Int, HintCount> {
  in_hints = open_hints.map((number, it) => (number, Int(it.lines_revealed)))
  on_specimens = pressed.filter_map(entry => (Int(try entry.order_number), Int(try entry.hints)))
  var most = Map<Int, HintCount>()
  for (number, count) in in_hints + on_specimens {
    most[number] = max(count, most.get(number) else 0)
  }

  most
}

// The items of a list that can be read.
fn list_at<T>(node: json.Node, item_at: fn(json.Node) -> T?) -> List<T> {
  var items = List<T>()
  for item in node.as_list() else json.no_items { items.push(item_at(item) else continue) }
  items
}

// The same for a list of pairs, each of which has an order's number and a value.
fn by_order_at<T>(node: json.Node, value_at: fn(json.Node) -> T?) -> Map<Int, T> {
  var values = Map<Int, T>()
  for pair in node.as_list() else json.no_items {
    number = order_number_at(pair.item(0)) else continue
    values[number] = value_at(pair.item(1)) else continue
  }

  values
}

fn entry_at(node: json.Node) -> Entry? {
  Entry {
    recipe: try text_at(node.at("recipe")),
    order_number: order_number_at(node.at("order_number")),
    day: Date.parse(node.at("day").as_text() else ""),
    hints: hint_count_at(node.at("hints")),
  }
}

fn open_hint_at(node: json.Node) -> OpenHint? {
  OpenHint {
    recipe: try text_at(node.at("recipe")),
    lines_revealed: try HintLines.of(try node.at("askings").as_int()),
  }
}

fn text_at(node: json.Node) -> Text? { try node.as_text() }

fn hint_count_at(node: json.Node) -> HintCount? { HintCount.of(try node.as_int()) }

fn order_number_at(node: json.Node) -> OrderNumber? { OrderNumber.of(try node.as_int()) }
