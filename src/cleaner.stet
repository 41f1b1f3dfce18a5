// What's done to each record.
import ./record { Record }
import ./salts { Salts }

pub type Cleaner { salts: Salts }

pub fn Cleaner.new(take salts: Salts) -> Cleaner { Cleaner { salts } }

pub fn Cleaner.clean(self, record: Record) -> Record {
  from record

  record.keep(@salts.choose(record.tables.molecule).kept)
}
