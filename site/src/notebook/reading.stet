// Reads a notebook from the text that was saved, which may be damaged.
part of notebook

// Reads a saved notebook. A bad field costs only itself, since the next save writes over whatever
// isn't read here. Returns none if the text isn't even a JSON object.
pub fn read(text: Str) -> Notebook? {
  claim if json.try_decode<Notebook>(text) is some(whole) { result == whole }

  json.try_decode<Notebook>(text) else salvage(text)
}

pub proof fn reads_back(book: Notebook) { claim read(json.encode(book)) == book }

fn salvage(text: Str) -> Notebook? {
  lenient = json.Options { allow_duplicates: true, keep_deeper_raw: true }
  doc = json.parse_with(text, lenient) catch _ { return none }
  if doc.root().value() is not :object(_) { return none }

  var book = Notebook {
    open_order: order_number_at(doc.at("open_order")) else 1,
    greenhouse: doc.at("greenhouse").as_text() else "",
  }

  for pair in doc.at("drafts").as_list() else json.no_items {
    number = order_number_at(pair.item(0)) else continue
    book.drafts[number] = pair.item(1).as_text() else continue
  }

  for step in doc.at("uprooted").as_list() else json.no_items {
    book.uprooted.push(step.as_text() else continue)
  }

  for entry in doc.at("pressed").as_list() else json.no_items {
    book.pressed.push(Entry {
      recipe: entry.at("recipe").as_text() else continue,
      order_number: order_number_at(entry.at("order_number")),
      day: Date.parse(entry.at("day").as_text() else ""),
      hints: hint_count_at(entry.at("hints")),
    })
  }

  for pair in doc.at("told").as_list() else json.no_items {
    number = order_number_at(pair.item(0)) else continue
    book.told[number] = Told {
      recipe: pair.item(1).at("recipe").as_text() else continue,
      askings: Askings.of(pair.item(1).at("askings").as_int() else continue) else continue,
    }
  }

  // If a count is lost, it starts again from the hints that are known to have been given.
  for number, told in book.told { book.hint_counts[number] = told.askings }
  for entry in book.pressed {
    number = entry.order_number else continue
    book.hint_counts[number] = max(entry.hints else continue, book.hint_counts.get(number) else 0)
  }

  for pair in doc.at("hint_counts").as_list() else json.no_items {
    number = order_number_at(pair.item(0)) else continue
    book.hint_counts[number] = hint_count_at(pair.item(1)) else continue
  }

  book
}

fn hint_count_at(node: json.Node) -> HintCount? { HintCount.of(try node.as_int()) }

fn order_number_at(node: json.Node) -> OrderNumber? { OrderNumber.of(try node.as_int()) }
