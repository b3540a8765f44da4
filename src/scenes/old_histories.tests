// Histories that were stored in an older form still open.
import codec
import server/scenarios { write_file }
import ./home {
  before_first_run, burgers_and_soap, groceries_file, history, list, opened, plan, put,
}

// A RevisionV1 that holds a PlanV1, in base 64, and its text.
const old_revision = """
  hMYN2XAre5+zgnZrZLwDG3yOYUeGswi7MAs8g0xCUtjHAGAFogRsLX82zj6xe0NQaWWD3zDMObLyRGJlZWYawMYtwIQyoQWu
  AKsrzDnYXaTNAaECzDmkjBrAxi2C/AGyxQBKMjAyNy0wMS0wNBrAxi0DwNdvQ3BpZUNQaWWD3zDMObLyRm9uaW9ucxngLsBF
  5KEFrgCrK8w52F2kzQGhAsw5pIwZ4C6C/AGyxQBKMjAyNy0wMS0wNBngLgTA129DcGllYVhEYSBzYXZlIGhhZCBubyBrbm93
  biByZXZpc2lvbiBsaW5lLCBzbyBvbmx5IGl0cyBuZXcgbGluZXMgd2VyZSB0YWtlbi6jBa4AUB3YXeCTy5oAgubSPfaDp2Yg
  nXvHQMAu50BPMjAyNy0wMS0wNDogUGllAEDgAILm0j32g6dmIJ17x0DALudAQAHg4ACC5tI99oOnZiCde8dAwC7nQEsjIyBT
  aG9wcGluZwLg4KYCUB0XMoLm0j32g6dmIJ17x0DALudATzIwMjctMDEtMDQ6IFBpZcFEEwCC5tI99oOnZiCde8dAwC7nQEDB
  RBMBgubSPfaDp2YgnXvHQMAu50BLIyMgU2hvcHBpbmfBRBMCgubSPfaDp2YgnXvHQMAu50BYTz4gV2F0Y2hlcjogYSBzYXZl
  IGhhZCBubyBrbm93biByZXZpc2lvbiBsaW5lLCBzbyBvbmx5IGl0cyBuZXcgbGluZXMgd2VyZSB0YWtlbi7AFiyC5tI99oOn
  ZiCde8dAwNdvRi0gW3hdIFQ1MDAgZyBiZWVmIChmb3IgUGllKcF1WaEFrgCrK8w52F2kzQGhAsw5pIwawMYtgvwBssUASjIw
  MjctMDEtMDQawMYtA8DXb4Lm0j32g6dmIJ17x0DA129GLSBbeF0gUjIgb25pb25zIChmb3IgUGllKcF1WaEFrgCrK8w52F2k
  zQGhAsw5pIwZ4C6C/AGyxQBKMjAyNy0wMS0wNBngLgTA129YIGVjYTM4OWJkOGIwYmNlOGQ4OThlZjZmMTM5YjVlNmNi
  """

const old_text = """
  2027-01-04: Pie

  ## Shopping
  > Watcher: a save had no known revision line, so only its new lines were taken.
  - [x] 500 g beef (for Pie)
  - [x] 2 onions (for Pie)

  Revision 3-47618e7c (please leave this line as it is)
  """

test "a history stored as PlanV1, whose meals had no dates, follows the same rules" with scenarios {
  before_first_run(burgers_and_soap, () => {
    stored = codec.from_base64(old_revision.replace("\n", "")) else panic("it's base 64")
    write_file("{history}/3", stored)

    // This is the recipe that the revision was made with.
    write_file("home/recipes/pie.txt", "- 500 g beef\n- 2 onions\n")
    if each(true, false) {
      put(plan, "{old_text}\n")
      expect opened() == "{old_text}\n"
    }

    put(plan, old_text.replace("01-04", "01-11"))
    expect list() == "- [ ] 500 g beef (for Pie)|- [ ] 2 onions (for Pie)"
  })
}

// A RevisionV1 whose plan has the ham below the chores, though its page shows it under its aisle.
const revision_with_ham = """
  hMYN2XAre5+zgnZrZLwDG1gIgCOKAACzCLswCzzuSINMQlInWjHB2McCAGAFgpMHRqIBg5lw/HtO0WCiAmwtU6JBQsFJBUFi
  QUHBSQVBYWBgYGNFIyMjIEFFIyMjIEJJIyMjIE90aGVyYKUGrgBQHdhd4JPLmlOiAILm0j32g6dmIJ17x0DALudASyMjIFNo
  b3BwaW5nAODgwIhFAILm0j32g6dmIJ17x0DALudARXBlYXJzAeDgwUkFQWEAgubSPfaDp2YgnXvHQMAu50BJIyMgQ2hvcmVz
  A+ACwIhFAILm0j32g6dmIJ17x0DALudARGJpbnME4ALAiEUAgubSPfaDp2YgnXvHQMAu50BDaGFtAuDgwUkFQWKoAlAdFzKC
  5tI99oOnZiCde8dAwC7nQEsjIyBTaG9wcGluZ8FEEwCC5tI99oOnZiCde8dAwC7nQEUjIyMgQsFdiMFJBUFigubSPfaDp2Yg
  nXvHQMAu50BDaGFtwUQTAoLm0j32g6dmIJ17x0DALudARSMjIyBBwV2IwUkFQWGC5tI99oOnZiCde8dAwC7nQEVwZWFyc8FE
  EwGC5tI99oOnZiCde8dAwC7nQEkjIyMgT3RoZXLBXYjAiEWC5tI99oOnZiCde8dAwC7nQEkjIyBDaG9yZXPBRBMDgubSPfaD
  p2YgnXvHQMAu50BEYmluc8FEEwRYIGFhYWE1MDkwNjZjODU2ZTljYTc5MDBhYTUxNGJmNzBl
  """

test "a history stored as RevisionV1 keeps each line in the section that showed it" with scenarios {
  before_first_run(burgers_and_soap, () => {
    stored = codec.from_base64(revision_with_ham.replace("\n", "")) else panic("it's base 64")
    write_file("{history}/3", stored)
    write_file(groceries_file, "# B\n# A")
    shown = "## Shopping|### B|ham|### A|pears|### Other|## Chores|bins"
    text = "{shown.replace("|", "\n")}\n\nRevision 3-23800858 (please leave this line as it is)\n"
    put(plan, text)
    expect opened() == text
    put(groceries_file, "# A")
    put(plan, text.replace("ham", "ham\npork"))
    expect list() == "### A|pears|### Other|ham|pork|## Chores|bins"
  })
}
