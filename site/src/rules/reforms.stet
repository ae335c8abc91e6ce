// The letters that a daughter gains and drops, and the sounds that she can then write. Nothing here
// depends on a stroke.
import json { Json }
import ./ancestor { Original, Sound, max_letters }

pub const max_reforms = 20
pub const max_stand_in = 3

// A letter's sound, and that of the parent's letter which it descends from.
pub data Origin is Json { sound: Sound, source: Sound }

pub fn Origin.inherited(sound: Sound) -> Origin { Origin { sound, source: sound } }
pub fn Origin.is_gained(self) -> Bool { @sound != @source }

// The sounds of the letters that are written in place of a dropped one.
pub type StandIn = List<Sound> where 1 <= it.size <= max_stand_in

pub data Dropped is Json { sound: Sound, stand_in: StandIn }

// Describes how a dropped sound is written, such as "as k-s".
pub fn written_as(stand_in: [Sound]) -> Text { "as {stand_in.join("-")}" }

pub type Reform = gain(Origin) | drop(Dropped)
pub Reform is Json

pub fn Reform.sounds(self) -> List<Sound> {
  match self {
    :gain(letter) => [letter.sound, letter.source]
    :drop(gone) => [gone.sound] + gone.stand_in
  }
}

pub type Reforms = List<Reform> where it.size <= max_reforms

// Why a gain or a drop is refused, or has lapsed.
pub type Obstacle =
  | parent_lacks(Sound)
  | parent_has(Sound)
  | already_has(Sound)
  | alphabet_full
  | not_inherited(Sound)
  | no_stand_in
  | no_other_letter(Text)
  | too_long(Sound)
  | too_many

// The letters that a script has, in order, and how it writes the sounds whose letters were dropped.
// `obstacles` has an item for each of the script's own reforms, which is none unless that lapsed.
pub type Inventory {
  pub readonly letters: List<Origin>,
  pub readonly dropped: List<Dropped> = [],
  pub readonly obstacles: List<Obstacle?> = [],
}
  claim @letters.size <= 48
  claim every later in 0..@letters.size {
    every earlier in 0..later { @letters[earlier].sound != @letters[later].sound }
  }
  // A dropped sound has no letter, and its stand-in only has letters that the script really has.
  claim every gone in @dropped {
    not has_sound(@letters, gone.sound)
      and every sound in gone.stand_in { has_sound(@letters, sound) }
  }

fn has_sound(letters: [Origin], sound: Str) -> Bool { letters.any(letter => letter.sound == sound) }

pub fn Inventory.empty() -> Inventory { Inventory { letters: [] } }

pub fn Inventory.ancestral(originals: [Original]) -> Inventory {
  proved require originals.size <= max_letters and every later in 0..originals.size {
    every earlier in 0..later { originals[earlier].sound != originals[later].sound }
  }

  Inventory { letters: originals.map(original => Origin.inherited(original.sound)) }
}

pub fn Inventory.has_letter(self, sound: Str) -> Bool { has_sound(@letters, sound) }

pub fn Inventory.place_of(self, sound: Str) -> Size? {
  @letters.find_where(letter => letter.sound == sound)
}

pub fn Inventory.origin_of(self, sound: Str) -> Origin? { @letters[try @place_of(sound)] }

pub fn Inventory.stand_in_for(self, sound: Str) -> StandIn? {
  @dropped.first_where(gone => gone.sound == sound)?.stand_in
}

pub fn Inventory.can_write(self, sound: Str) -> Bool {
  @has_letter(sound) or @dropped.any(gone => gone.sound == sound)
}

// Lists the sounds that a script can write: its letters', and then those that were dropped.
pub fn Inventory.sounds(self) -> List<Sound> {
  claim every sound: Sound { result.has(sound) == @can_write(sound) }

  @letters.map(letter => letter.sound) + @dropped.map(gone => gone.sound)
}

// Returns where in the alphabet the letters are that a sound is written with.
pub fn Inventory.places_for(self, sound: Sound) -> List<Size> {
  claim result.size <= 3 and result.is_empty() == not @can_write(sound)
  claim every place in result { place < @letters.size }
  claim if @has_letter(sound) { result is [place] and @letters[place].sound == sound }
  claim if @stand_in_for(sound) is some(stand_in) {
    result.size == stand_in.size
      and every i, place in result { @letters[place].sound == stand_in[i] }
  }

  claim never panics

  if @place_of(sound) is some(place) { return [place] }
  stand_in = @stand_in_for(sound) else return []
  stand_in.map(letter => @place_of(letter) else panic("a stand-in has the script's own letters"))
}

// Returns the inventory of a daughter who makes these reforms, in order.
pub fn Inventory.reformed(self, reforms: [Reform]) -> Inventory {
  claim every sound: Sound {
    if @can_write(sound) { result.can_write(sound) }
  }

  claim result.obstacles.size == reforms.size

  // Each letter descends from one of the parent's, which has the same sound unless it was gained.
  claim every letter in result.letters {
    @has_letter(letter.source) and (not letter.is_gained() or reforms.has(:gain(letter)))
  }

  // A letter is only lost by being dropped.
  claim every letter in @letters {
    result.letters.has(Origin.inherited(letter.sound))
      or any reform in reforms { reform is :drop(gone) and gone.sound == letter.sound }
  }

  var daughter = Inventory {
    letters: @letters.map(letter => Origin.inherited(letter.sound)),
    dropped: @dropped,
  }

  for reform in reforms {
    obstacle = match reform {
      :gain(letter) => daughter.gain(letter, self)
      :drop(gone) => daughter.drop(gone)
    }

    daughter.obstacles.push(obstacle)
  }

  daughter
}

fn Inventory.gain(edit self, letter: Origin, parent: Inventory) -> Obstacle? {
  spec is_new = not parent.has_letter(letter.sound) and not old @has_letter(letter.sound)
  claim (result is none) == (is_new and parent.has_letter(letter.source) and old @letters.size < 48)
  claim if result is none {
    @letters == old @letters + [letter]
      and @dropped == (old @dropped).filter(gone => gone.sound != letter.sound)
  } else {
    identical(self, old self)
  }

  if not parent.has_letter(letter.source) { return :parent_lacks(letter.source) }
  if parent.has_letter(letter.sound) { return :parent_has(letter.sound) }
  if @has_letter(letter.sound) { return :already_has(letter.sound) }
  if @letters.size >= max_letters { return :alphabet_full }
  @letters.push(letter)
  @dropped.retain(gone => gone.sound != letter.sound)
  none
}

fn Inventory.drop(edit self, gone: Dropped) -> Obstacle? {
  spec is_spelled = every sound in gone.stand_in { sound != gone.sound and old @has_letter(sound) }
  spec is_short = every earlier in old @dropped { earlier.without(gone).size <= 3 }
  claim (result is none)
    == (old @letters.has(Origin.inherited(gone.sound)) and is_spelled and is_short)
  claim if result is none {
    @letters == (old @letters).filter(letter => letter.sound != gone.sound)
      and @dropped.size == old @dropped.size + 1
      and @dropped.last() == gone
      and every i, was in old @dropped {
        @dropped[i].sound == was.sound and @dropped[i].stand_in == was.without(gone)
      }
  } else {
    identical(self, old self)
  }

  if not @letters.has(Origin.inherited(gone.sound)) { return :not_inherited(gone.sound) }
  for sound in gone.stand_in {
    if sound == gone.sound or not @has_letter(sound) { return :no_other_letter(sound) }
  }

  var respelled = List<Dropped>()
  for earlier in @dropped {
    stand_in = StandIn.of(earlier.without(gone)) else return :too_long(earlier.sound)
    respelled.push(Dropped { sound: earlier.sound, stand_in })
  }

  @letters.retain(letter => letter.sound != gone.sound)
  @dropped = respelled + [gone]
  none
}

// Returns this stand-in as it's written once another letter has gone.
fn Dropped.without(self, gone: Dropped) -> List<Sound> {
  @stand_in.flat_map(sound => if sound == gone.sound { gone.stand_in } else { [sound] })
}
