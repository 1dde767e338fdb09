// A small handbook for an admin to try the app with. Its pages have copies for the finder to find.
import calls
import server/backend { Staff, Tx, User }
import ../share/markup
import ../share/numbers { Kind }
import ../share/texts { Spellings }
import ./facts { check_can_own }
import ./state { Fact, Page, State, Wording }

// `values` has the oldest first.
data SampleFact {
  name: Text,
  kind: Kind = :text,
  values: List<Text>,
  earlier: List<Text> = [],
  spellings: List<(Text, Spellings)> = [],  // by value
  note: Text = "",
}

const sample_facts: List<SampleFact> = [
  SampleFact {
    name: "Front desk number",
    kind: :phone,
    values: ["555-0100", "555-0142"],
    earlier: ["555-0177"],
    note: "It's answered on weekdays.",
  },
  SampleFact {
    name: "Office manager",
    values: ["Dana Whitfield", "Priya Nair"],
    spellings: [("Dana Whitfield", ["Ms Whitfield"]), ("Priya Nair", ["Priya"])],
  },
  SampleFact { name: "Office address", values: ["18 Harbor Street"] },
  SampleFact { name: "IT help address", values: ["help@example.com"] },
  SampleFact { name: "Guest Wi-Fi password", values: ["blue-heron-lake"] },
  SampleFact {
    name: "Daily parking fee",
    kind: :price,
    values: ["$10", "$12"],
    note: "The garage sets this.",
  },
  SampleFact {
    name: "Daily meal allowance",
    kind: :price,
    values: ["$45", "$60"],
    spellings: [("$45", ["45 dollars"])],
  },
  SampleFact { name: "Vacation days", values: ["25"], note: "For a full year, full time." },
]

// Each page begins with a line such as "== Chapter / Title".
const sample_pages: Str = embed "sample_pages.txt"

export mutation load(admin: Staff, edit db: State, edit tx: Tx) {
  user = User.of_staff(admin)
  if not db.is_empty(user) {
    fail calls.invalid("The sample can only go in a handbook with no pages or facts.")
  }

  check_can_own(db, tx, tx.user_id)
  for sample in sample_facts { db.add_fact(tx.new_id(), fact_from(sample, tx)) }
  facts = db.catalog(user)
  for section in sample_pages.split_text("== ") {
    (heading, some(text)) = section.cut('\n') else continue
    (chapter, some(title)) = heading.cut_text(" / ") else panic("a sample page has a chapter")
    lines = markup.parse_page(title, text, facts).lines
    db.add_page(tx.new_id(), Page { chapter, lines, editor_id: user.id, edited_at: tx.now })
  }
}

fn fact_from(sample: SampleFact, tx: Tx) -> Fact {
  var former = wordings_of(sample.values, tx)
  current = former.pop() else panic("a sample fact has a value")
  Fact {
    name: sample.name,
    note: sample.note,
    owner_id: tx.user_id,
    current,
    former,
    earlier: wordings_of(sample.earlier, tx),
    spellings: Map.of(sample.spellings, entry => entry),
    kind: sample.kind,
  }
}

fn wordings_of(values: [Text], tx: Tx) -> List<Wording> {
  values.map(value => Wording { value, author_id: tx.user_id, since: tx.now })
}
