// The editor's settings for a book, from chaser.json.
import json { Json }
import settings
import smtp
import unicode
import ./cadence { Cadence }

pub type Address = Text
  where smtp.Address.parse_international(it) is not none, "isn't an email address"

pub data Person is Json { name: Text, email: Address, other_emails: List<Address> = [] }

pub data Config is Json {
  title: Text,
  editor: Person,
  author: Person,
  cadence: Cadence = Cadence {},
}

pub fn read() -> Config { settings.json_file<Config>("chaser.json") }

pub fn Person.mailbox(self) -> smtp.Mailbox {
  address = smtp.Address.parse_international(@email) else panic("an Address is always valid")
  smtp.Mailbox { name: @name, address }
}

pub fn Person.writes_from(self, address: Str) -> Bool {
  claim result
    == (unicode.equals_no_case(@email, address)
      or any other in @other_emails { unicode.equals_no_case(other, address) })

  ([@email] + @other_emails).any(own => unicode.equals_no_case(own, address))
}
