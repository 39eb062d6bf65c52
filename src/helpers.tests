import ./directory { Directory }
import ./names { Name }

pub fn name(text: Str) -> Name { Name.parse(text) else panic("a test's names are valid") }

// Lists a directory by owner, as in "ann=Acme bob=acme-2".
pub fn listing(directory: Directory) -> Text {
  directory.holdings.map((owner, holding) => "{owner}={holding.name.text}").sorted().join(" ")
}
