import ./helpers { Regions, ap, eu, name, us }
import ./report

// Looks at every owner, as a region does after a retirement.
fn Notifier.messages(edit self, region: Region) -> List<Text> {
  @after_retirement(region).map(notice => "{notice.owner}: {report.wording(notice)}")
}

test "an owner hears once of the grant and once that it's final, from their own region" {
  var regions = Regions(2), at_eu = Notifier(2), at_us = Notifier(2)
  regions.claim_name(eu, "ann", "Acme")
  expect at_eu.messages(regions.all[eu]) == [`ann: "Acme" is yours for now`]
  expect at_eu.messages(regions.all[eu]).is_empty()
  regions.sync([eu, us])
  expect at_eu.messages(regions.all[eu]) == [`ann: "Acme" is final`]
  expect at_eu.messages(regions.all[eu]).is_empty()
  expect at_us.messages(regions.all[us]).is_empty()
}

test "a loser hears of each fallback" {
  var regions = Regions(3), at_us = Notifier(3)
  regions.claim_name(eu, "ann", "acme")
  regions.claim_name(us, "bob", "acme")
  regions.claim_name(ap, "cat", "acme2")
  regions.sync([eu, us])
  expect at_us.messages(regions.all[us])
    == [`bob: "acme" went to ann, so you have "acme-2" for now`]
  regions.sync([eu, us, ap])
  expect at_us.messages(regions.all[us])
    == [`bob: you have "acme-3" for now, in place of "acme-2"`, `bob: "acme-3" is final`]
}

test "the loser of a rename hears that the old name is final again" {
  var regions = Regions(2), at_us = Notifier(2)
  regions.claim_name(us, "bob", "beta")
  regions.sync([eu, us])
  expect at_us.messages(regions.all[us]).last() == `bob: "beta" is final`
  regions.claim_name(eu, "ann", "acme")
  regions.ask(us, "bob", :rename(name("acme")))
  regions.sync([eu, us])
  expect at_us.messages(regions.all[us])
    == [`bob: "acme" went to ann, so you have "beta" for now`, `bob: "beta" is final`]
}

test "a lost name that has become a settled fallback isn't free until its release is settled" {
  var regions = Regions(3), at_us = Notifier(3)
  regions.claim_name(eu, "dan", "acme2")
  regions.claim_name(us, "bob", "ACME-2")
  regions.ask(eu, "dan", :release)

  // Eve loses to Fay, and is given the name that Bob lost.
  regions.claim_name(ap, "fay", "acme")
  regions.claim_name(eu, "eve", "acme")
  regions.sync([eu, us, ap])
  expect regions.all[us].timeline.shown.holdings["eve"].name.text == "acme-2"
  expect at_us.messages(regions.all[us])
    == [`bob: "ACME-2" went to dan, so you have "ACME-2-2" for now`, `bob: "ACME-2-2" is final`]

  regions.ask(eu, "eve", :release)
  regions.sync([eu, us])
  expect at_us.messages(regions.all[us]).is_empty()
  regions.sync([eu, us, ap])
  expect at_us.messages(regions.all[us])
    == [`bob: "ACME-2" is free again, so you may ask for it`, `bob: "ACME-2-2" is final`]
}
