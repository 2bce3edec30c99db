// What's saved about the station's seed.
import unicode
import server/store

pub type Name = Text
  where not it.is_blank() and it.char_count() <= 60, "Enter a name of up to 60 characters."

pub data Variety { name: Name, species: Name }

pub data VarietyIndexes { name: store.Index<Text> }

pub VarietyIndexes is store.Indexes<Text, Variety> {
  fn add_keys(edit self, _id: Text, variety: Variety) {
    @name.add_unique(unicode.name_key(variety.name))
  }
}
