// The film that's being shot, "The Last Keeper": its cast, its scenes and its thirty shots.
import ./hours { at, wrap }
import ./sky { Light }

// `due` is when the call sheet has an actor out of makeup, and `finish` is when they must leave.
pub table Actor | label: Str | part: Str                          | due: Int   | finish: Int {
  nora          | "Nora"     | "the keeper's daughter"            | at(10, 10) | at(19, 30)
  pip           | "Pip"      | "the keeper's grandson, aged nine" | at(10, 30) | at(14, 30)
  elias         | "Elias"    | "the old lighthouse keeper"        | at(11, 40) | at(18, 45)
  voss          | "Voss"     | "the inspector of lights"          | at(13, 0)  | at(16, 45)
}

// Where the camera stands, and which way it faces.
pub table Setup | label: Str  | is_indoors: Bool {
  sea           | "to sea"    | false
  tower         | "to tower"  | false
  window        | "to window" | true
  stove         | "to stove"  | true
}

// What the crew has to do between one shot and the next.
pub table Changeover | label: Str               | minutes: Int {
  reframe            | "Reframe"                | 4
  relight            | "Turn round and relight" | 14
  move_in            | "Move indoors"           | 18
  move_out           | "Move outside"           | 18
}

pub fn changeover(from: Setup, to: Setup) -> Changeover {
  // Facing the other way, or going through the door, never takes less than relighting.
  claim (result.minutes >= Changeover.relight.minutes) == (from != to)

  if from == to { return :reframe }
  if from.is_indoors == to.is_indoors { return :relight }
  if to.is_indoors { :move_in } else { :move_out }
}

// A scene may be played in any one of its `lights`.
pub table Scene | number: Int | title: Str    | lights: List<Light> {
  arrival       | 1           | "The arrival" | [:sun, :cloud]
  kite          | 2           | "The kite"    | [:sun, :cloud]
  soup          | 3           | "Soup"        | [:lamp]
  notice        | 4           | "The notice"  | [:sun, :cloud]
  logbook       | 5           | "The logbook" | [:lamp]
  handover      | 6           | "The key"     | [:golden]
  watch         | 7           | "First watch" | [:lamp]
}

pub type Prop = kite | bowl | letter | book | door_key
pub type Framing = wide | medium | close | insert(Prop)
pub type Need = essential | optional

// `minutes` is how long one take lasts if nothing goes wrong, counting its checks and its reset.
pub table Shot | scene: Scene | title: Str | need: Need | setup: Setup | framing: Framing
    | cast: List<Actor> | minutes: Int {
  s1a | :arrival  | "The lighthouse"     | :optional  | :tower  | :wide              | []                    | 4
  s1b | :arrival  | "Up the cliff path"  | :essential | :sea    | :wide              | [:nora, :pip]         | 8
  s1c | :arrival  | "Pip looks up"       | :essential | :sea    | :close             | [:pip]                | 5
  s1d | :arrival  | "Nora at the gate"   | :essential | :tower  | :close             | [:nora]               | 6
  s2a | :kite     | "On the headland"    | :essential | :sea    | :wide              | [:elias, :pip]        | 8
  s2b | :kite     | "The lesson"         | :essential | :tower  | :medium            | [:pip, :elias]        | 7
  s2c | :kite     | "The kite climbs"    | :optional  | :sea    | :insert(:kite)     | []                    | 5
  s2d | :kite     | "Pip holds on"       | :essential | :sea    | :close             | [:pip]                | 5
  s2e | :kite     | "Nora watches"       | :optional  | :tower  | :medium            | [:nora]               | 5
  s3a | :soup     | "Three at the table" | :essential | :window | :wide              | [:nora, :pip, :elias] | 9
  s3b | :soup     | "Pip's question"     | :essential | :window | :close             | [:pip]                | 5
  s3c | :soup     | "The soup cools"     | :optional  | :stove  | :insert(:bowl)     | []                    | 4
  s3d | :soup     | "Elias won't say"    | :essential | :stove  | :close             | [:elias]              | 6
  s4a | :notice   | "Voss arrives"       | :optional  | :sea    | :wide              | [:voss]               | 7
  s4b | :notice   | "At the door"        | :essential | :tower  | :medium            | [:voss, :elias]       | 9
  s4c | :notice   | "The letter"         | :optional  | :tower  | :insert(:letter)   | []                    | 4
  s4d | :notice   | "Elias reads"        | :essential | :tower  | :close             | [:elias]              | 6
  s4e | :notice   | "Voss looks away"    | :essential | :sea    | :close             | [:voss]               | 6
  s5a | :logbook  | "Nora's case"        | :essential | :stove  | :medium            | [:nora, :voss]        | 9
  s5b | :logbook  | "The entry"          | :optional  | :stove  | :insert(:book)     | []                    | 4
  s5c | :logbook  | "Voss remembers"     | :essential | :window | :close             | [:voss]               | 7
  s5d | :logbook  | "Nora waits"         | :optional  | :stove  | :close             | [:nora]               | 5
  s6a | :handover | "Two at the edge"    | :essential | :sea    | :wide              | [:nora, :elias]       | 7
  s6b | :handover | "Elias lets go"      | :essential | :sea    | :close             | [:elias]              | 6
  s6c | :handover | "The key"            | :optional  | :sea    | :insert(:door_key) | []                    | 3
  s6d | :handover | "Nora takes it"      | :essential | :tower  | :close             | [:nora]               | 6
  s6e | :handover | "The walk home"      | :optional  | :tower  | :wide              | [:elias, :nora]       | 5
  s7a | :watch    | "Nora sits up"       | :essential | :window | :medium            | [:nora]               | 7
  s7b | :watch    | "A new page"         | :optional  | :window | :insert(:book)     | []                    | 4
  s7c | :watch    | "The beam passes"    | :essential | :stove  | :close             | [:nora]               | 6
}

pub type OptionalShot = Shot where it.need == :optional

// What's chalked on the slate, such as "2B".
pub fn Shot.slate(self) -> Text { @name[1..].upper_ascii() }

pub fn Shot.is_essential(self) -> Bool { @need == :essential }

// The time that a schedule sets aside for a shot, since many need a second take.
pub fn Shot.allowance(self) -> Int { @minutes * 2 }

// When the first of a shot's actors has to leave, or else the crew.
pub fn Shot.finish(self) -> Int { min(wrap, @cast.map(actor => actor.finish).min() else wrap) }

pub fn Scene.shots(self) -> List<Shot> {
  claim every shot: Shot { result.has(shot) == (shot.scene == self) }
  claim every later in 0..result.size {
    every earlier in 0..later { Int(result[earlier]) < Int(result[later]) }
  }

  Shot.all.filter(shot => shot.scene == self)
}

pub fn Scene.essentials(self) -> List<Shot> {
  claim every shot: Shot {
    result.has(shot) == (shot.scene == self and shot.need == :essential)
  }

  Shot.all.filter(shot => shot.scene == self and shot.is_essential())
}
