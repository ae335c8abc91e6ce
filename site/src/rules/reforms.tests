import random
import ./ancestor { latin_sounds }

pub fn gain(sound: Sound, source: Sound) -> Reform { :gain(Origin { sound, source }) }
pub fn drop(sound: Sound, stand_in: StandIn) -> Reform { :drop(Dropped { sound, stand_in }) }

pub fn inventory_of(sounds: [Sound]) -> Inventory {
  letters = sounds.map(sound => Origin.inherited(sound))
  Inventory { letters }
}

// Writes an inventory out, as in "a b th<a c=a-b", where th is gained from a and c is dropped.
fn described(inventory: Inventory) -> Text {
  letters = inventory.letters.map(it => if it.is_gained() {
    "{it.sound}<{it.source}"
  } else {
    "{it.sound}"
  })

  (letters + inventory.dropped.map(it => "{it.sound}={it.stand_in.join("-")}")).join(" ")
}

fn cksx() -> Inventory { inventory_of(["c", "k", "s", "x"]) }

test "a gained letter comes last, even from one that's dropped, and is then inherited" {
  daughter = cksx().reformed([drop("c", ["k"]), gain("g", "c"), gain("sh", "s")])
  expect described(daughter) == "k s x g<c sh<s c=k"
  expect described(daughter.reformed([])) == "k s x g sh c=k"
}

test "a stand-in's letter is replaced when it's dropped, and stays so if its sound is gained" {
  daughter = cksx().reformed([drop("x", ["k", "s"]), drop("k", ["c"])])
  expect described(daughter) == "c s x=c-s k=c"
  expect described(daughter.reformed([drop("s", ["c", "c"])])) == "c x=c-c-c k=c s=c-c"
  expect described(daughter.reformed([gain("k", "s")])) == "c s k<s x=c-s"
}

test "a reform that can't be made does nothing, and has its reason" {
  made = [drop("x", ["k", "s"]), gain("g", "c")]
  cases: List<(Reform, Obstacle)> = [
    (gain("j", "g"), :parent_lacks("g")),
    (gain("k", "c"), :parent_has("k")),
    (gain("x", "c"), :parent_has("x")),
    (gain("g", "k"), :already_has("g")),
    (drop("g", ["k"]), :not_inherited("g")),
    (drop("x", ["k"]), :not_inherited("x")),
    (drop("c", ["k", "c"]), :no_other_letter("c")),
    (drop("c", ["x"]), :no_other_letter("x")),
    (drop("s", ["c", "c", "g"]), :too_long("x")),
  ]
  for (reform, obstacle) in cases {
    daughter = cksx().reformed(made + [reform])
    expect daughter.obstacles == [none, none, obstacle]
    expect described(daughter) == "c k s g<c x=k-s"
  }
}

test "a script has room for 48 letters, and a drop makes room for a later gain" {
  parent = inventory_of(List.filled_by(47, i => Sound("{i}")))
  daughter = parent.reformed([gain("a", "0"), gain("b", "0"), drop("1", ["a"]), gain("c", "0")])
  expect daughter.obstacles == [none, :alphabet_full, none, none] and daughter.letters.size == 48
}

// A plain model, from README.md's words. Each sound is one character, and `spellings` has the
// characters that each is written with, so a script has a letter for those that spell themselves.
fn has_own(spellings: Map<Text, Text>, sound: Str) -> Bool { spellings.get(sound) == sound }

fn modeled(parent: Map<Text, Text>, script: Map<Text, Text>, reform: Reform) -> Map<Text, Text>? {
  match reform {
    :gain(it) => {
      if has_own(parent, it.sound) or has_own(script, it.sound) { return none }
      if not has_own(parent, it.source) { return none }
      var after = copy script
      after[it.sound] = it.sound
      after
    }
    :drop(it) => {
      if not has_own(parent, it.sound) or not has_own(script, it.sound) { return none }
      if it.stand_in.any(sound => sound == it.sound or not has_own(script, sound)) { return none }
      var after = Map<Text, Text>()
      for sound, spelled in script {
        after[sound] = spelled.replace(it.sound, it.stand_in.join(""))
      }

      if after.any((_, spelled) => spelled.size > 3) { none } else { after }
    }
  }
}

// Makes up a reform among the first few Latin sounds, so that many of them clash.
pub fn random_reform(sound_count: Size, edit rng: random.Rng) -> Reform {
  picks = List.filled_by(4, _ => latin_sounds[rng.below(sound_count)])
  if rng.chance(0.5) { return gain(picks[0], picks[1]) }
  drop(picks[0], StandIn(picks[1..rng.between(2, 4)].list()))
}

test "a line of daughters agrees with a plain model" (seed: u32) {
  var rng = random.new(seed), inventory = inventory_of(latin_sounds[..5])
  var model = Map.of(latin_sounds[..5], sound => ("{sound}", "{sound}"))
  for _ in 0..6 {
    reforms = List.filled_by(rng.below(8), _ => random_reform(8, edit rng))
    inventory = inventory.reformed(reforms)
    parent = copy model
    for i, reform in reforms {
      after = modeled(parent, model, reform)
      expect (after is none) == (inventory.obstacles[i] is not none)
      if after is some(changed) { model = changed }
    }

    spellings = inventory.letters.map(it => "{it.sound}={it.sound}")
      + inventory.dropped.map(it => "{it.sound}={it.stand_in.join("")}")
    expect spellings.sorted() == model.map((sound, spelled) => "{sound}={spelled}").sorted()
  }
}
