test "an entry's version stays as saved acknowledgments have it" {
  entry = Entry {
    status: :new,
    release: "1.1",
    kind: :fix,
    title: "Tax",
    body: "",
    modules: ["payroll"],
    actions: [Action { release: "1.1", text: "Recalculate" }],
  }

  expect entry.version() == "9327c87bc0b8ede651d327ea5484132a5f1263594fbd98cfd03a2446da50ae34"
}
