// Makes up a shop's database, to try the program on.
import io
import ./database { Definition }
import ./drafts
import ./writer { Contents, Writer }

// The shop needs some orders to have customers at all.
pub type OrderCount = Int where 1000 <= it <= 1_000_000_000, "has to be from 1,000 to a billion"

const script: [u8] = embed "demo.sql"
const recipe: [u8] = embed "demo.recipe"

fn statements(orders: OrderCount) -> List<Text> {
  script.utf8_lossy().replace("$orders", "{orders}").split_text(";\n").map(sql => "{sql}")
}

pub fn write(folder: Path, orders: OrderCount) -> Text {
  // It never replaces a file, and only renames or removes its own draft.
  claim never uses files except [files.read, Writer, io.rename_new, io.save_new, io.remove]
  claim before io.rename_new(from, _, _) { drafts.is_own(folder, from) }
  claim before io.remove(path, _) { drafts.is_own(folder, path) }

  for name in ["shop.db", "bug.recipe"] {
    if io.exists("{folder}/{name}") { fail io.error("{folder}/{name}", :exists) }
  }

  contents = Contents { definition: Definition { setup: statements(orders) } }
  drafts.with_draft(folder, contents, none, draft => {
    io.rename_new("{folder}/{draft}", "{folder}/shop.db")
  })

  io.save_new("{folder}/bug.recipe", recipe)
  "Wrote shop.db, with {orders.with_commas()} orders, and bug.recipe.\n"
}
