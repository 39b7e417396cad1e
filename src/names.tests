// Which labels and tenants' names count as the same, and so are taken.
import random
import sql
import tasks
import unicode
import server/scenarios
import ./old_builds { Build, with_old_database }
import ./scenes {
  admin, all_labels, ask, hand_over, is_refused, new_contact, new_port, new_tenant, post_port,
  post_tenant, tenant_names, with_server,
}

with scenarios

test "a tenant's name ignores case, and is shown as it was typed" {
  with_server(() => {
    _ = new_tenant("Acme")
    for name in ["ACME", "acme"] { expect is_refused(post_tenant(name), 409, "name_taken") }
    expect post_tenant("Acme 2").status() == 201
    expect tenant_names() == ["Acme", "Acme 2"]
  })
}

// These come with text that's pasted from a web page, a spreadsheet or a file's name.
test "a hidden character or another spelling of a letter doesn't make a second port or tenant" {
  with_server(() => {
    _ = new_port(new_tenant("Ä 1"), "Ä 1")
    twins = ["Ä 1\u{a0}", "Ä\u{a0}1", "Ä \u{200b}1", "\u{feff}Ä 1", "A\u{308} 1"]
    statuses = twins.map(twin => [post_port(1, twin).status(), post_tenant(twin).status()])
    expect statuses == [[400, 400], [400, 400], [400, 400], [400, 400], [409, 409]]
  })
}

test "an older form of a character is stored as its usual one, which is then taken" {
  with_server(() => {
    added = post_tenant("\u{fa19}田通信")
    expect added.status() == 201 and added.text_at("name") == "\u{795e}田通信"
    expect is_refused(post_tenant("\u{795e}田通信"), 409, "name_taken")
  })
}

// Which letters beyond ASCII have a case depends on the database's locale, so for those this only
// asks that names and labels agree.
test "a name is taken just when it would be as a label, in whatever case it's typed" {
  set_time_limit(5m)
  var rng = random.new(each(1, 2, 3))
  letters = ["a", "A", "i", "I", "ä", "Ä", "A\u{308}", "σ", "ς", "Σ", "%", "_"]
  with_server(() => {
    var accepted: List<Text> = []
    for _ in 0..80 {
      name = List.filled_by(2, _ => letters[rng.below(letters.size)]).join("")
      status = post_tenant(name).status()
      expect status == post_port(1, name).status()
      if name.is_ascii() {
        expect status
          == if accepted.any(other => other.equals_no_case_ascii(name)) { 409 } else { 201 }
      }

      if status == 201 { accepted.push(unicode.nfc(name)) }
    }

    expect tenant_names() == accepted
  })
}

test "when staff race to add one name in three cases, only one is added" {
  set_time_limit(5m)
  with_server(() => {
    names = ["Acme", "ACME", "acme"]
    replies = simulate(only: [], () => tasks.map_index(3, i => post_tenant(names[i])))
    expect replies.count(reply => is_refused(reply, 409, "name_taken")) == 2
    expect tenant_names().size == 1
  })
}

// ## Those that an earlier build stored

// The first build stored a name just as it was typed. The last before hourly retries stored it in
// one spelling, which it only compared with the bytes of the rest.

test "tenants whose names already differ only by case go on working, and keep the name taken" {
  old_rows: List<Sql> = [
    "insert into tenant (name) values ('Acme'), ('Zenith'), ('ACME'), ('aCme')",
  ]
  with_old_database(:before_confirmed_tokens, old_rows, () => {
    expect tenant_names() == ["Acme", "Zenith", "ACME", "aCme"]
    expect [1, 3, 4].map(id => new_port(id, "P-{id}")) == [1, 2, 3]
    for name in ["acme", "ACME", "ZENITH"] {
      expect is_refused(post_tenant(name), 409, "name_taken")
    }
  })
}

test "a label and a name that were stored with a separate accent stay taken, and as they were" {
  (name, label): (Str, Str) = ("Ze\u{301}nith", "Su\u{308}d-1")
  old_rows: List<Sql> = [
    "insert into tenant (name) values ({name})",
    "insert into port (tenant_id, label) values (1, {label})",
  ]

  with_old_database(:first, old_rows, () => {
    for twin in [label, "S\u{fc}d-1", "s\u{fc}d-1"] {
      expect is_refused(post_port(1, twin), 409, "label_taken")
    }

    for twin in [name, "Z\u{e9}nith"] { expect is_refused(post_tenant(twin), 409, "name_taken") }
    expect post_port(1, "Sud-1").status() == 201
    expect all_labels() == [label, "Sud-1"] and tenant_names() == [name]
  })
}

test "twins that were already stored go on working, and keep out a third" {
  names: List<Text> = ["Ze\u{301}nith", "Z\u{e9}nith"]
  labels: List<Text> = ["Su\u{308}d-1", "S\u{fc}d-1"]
  old_rows: List<Sql> = [
    "insert into tenant (name) values ({names[0]}), ({names[1]})",
    "insert into port (tenant_id, label) values (1, {labels[0]}), (2, {labels[1]})",
  ]

  with_old_database(:before_hourly_retries, old_rows, () => {
    expect all_labels() == labels and tenant_names() == names
    cy = new_contact(new_tenant("Cora"), "cy")
    for id in [1, 2] {
      asked = ask(new_contact(id, "owner{id}"), id, cy)
      expect asked.text_at("a_port") == labels[id - 1]
      expect admin().post("/cross-connects/{asked.int_at("id")}/cancel", "").status() == 200
      expect hand_over(id, cy.tenant_id).text_at("label") == labels[id - 1]
    }

    for label in labels { expect is_refused(post_port(1, label), 409, "label_taken") }
    for name in names { expect is_refused(post_tenant(name), 409, "name_taken") }
  })
}

// Each of these is one letter, in the ways that it can be typed.
const spellings: List<List<Text>> = [
  ["u"],
  ["\u{fc}", "u\u{308}"],
  ["\u{1ec7}", "\u{1eb9}\u{302}", "\u{ea}\u{323}", "e\u{323}\u{302}", "e\u{302}\u{323}"],
  ["\u{c5}", "\u{212b}", "A\u{30a}"],
  ["\u{1f0}", "j\u{30c}", "J\u{30c}"],
  ["\u{d55c}", "\u{1112}\u{1161}\u{11ab}"],
]

// Returns which two letters it has, and one way to type them.
fn draw_word(edit rng: random.Rng) -> (List<Int>, Text) {
  word = List.filled_by(2, _ => rng.below(spellings.size))
  (copy word, word.map(at => copy spellings[at][rng.below(spellings[at].size)]).join(""))
}

test "a label or a name is taken just if one with the same letters is stored, by whichever build" {
  set_time_limit(5m)
  var rng = random.new(each(1, 2)), taken = Set<List<Int>>(), stored = List<Text>()
  var old_rows = List<Sql>()
  for _ in 0..30 {
    (word, typed) = draw_word(edit rng)

    // Every build refused one that only differed by case.
    if stored.any(other => unicode.lower(other) == unicode.lower(typed)) { continue }
    old_rows.push("insert into tenant (name) values ({typed})")
    old_rows.push("insert into port (tenant_id, label) values (1, {typed})")
    taken.add(word)
    stored.push(typed)
  }

  expect taken.size < stored.size  // Some are twins already.
  with_old_database(each(Build.first, :before_hourly_retries), old_rows, () => {
    for _ in 0..80 {
      (word, typed) = draw_word(edit rng)
      status = if taken.has(word) { 409 } else { 201 }
      expect post_port(1, typed).status() == status and post_tenant(typed).status() == status
      taken.add(word)
    }

    expect all_labels()[..stored.size] == stored
    expect tenant_names()[..stored.size] == stored
  })
}
