// The things that products are made of, and the ways that they fit together.
import icons

// `count` is how many go into the assembly above. A shared part's counts are invented instead.
pub table Kind | label: Str  | count: Int | icon: icons.Drawing {
  bicycle      | "Bicycle"   | 1          | icons.bike
  wheel        | "Wheel"     | 2          | icons.ship_wheel
  frame        | "Frame"     | 1          | icons.triangle
  tire         | "Tire"      | 1          | icons.torus
  bolt         | "Bolt"      | 1          | icons.bolt
  robot        | "Robot"     | 1          | icons.bot
  arm          | "Arm"       | 2          | icons.biceps_flexed
  head         | "Head"      | 1          | icons.scan_face
  finger       | "Finger"    | 3          | icons.pointer
  motor        | "Motor"     | 1          | icons.cog
  drone        | "Drone"     | 1          | icons.drone
  rotor        | "Rotor"     | 4          | icons.fan
  camera       | "Camera"    | 1          | icons.camera
  blade        | "Blade"     | 2          | icons.feather
  cable        | "Cable"     | 1          | icons.cable
  telescope    | "Telescope" | 1          | icons.telescope
  eyepiece     | "Eyepiece"  | 2          | icons.scan_eye
  tube         | "Tube"      | 1          | icons.cylinder
  filter       | "Filter"    | 2          | icons.aperture
  screw        | "Screw"     | 1          | icons.nut
  sailboat     | "Sailboat"  | 1          | icons.sailboat
  mast         | "Mast"      | 2          | icons.flag_triangle_right
  hull         | "Hull"      | 1          | icons.ship
  sail         | "Sail"      | 2          | icons.triangle_right
  rope         | "Rope"      | 1          | icons.lasso
  radio        | "Radio"     | 1          | icons.boom_box
  speaker      | "Speaker"   | 2          | icons.speaker
  tuner        | "Tuner"     | 1          | icons.radio
  magnet       | "Magnet"    | 1          | icons.magnet
  chip         | "Chip"      | 1          | icons.microchip
  rocket       | "Rocket"    | 1          | icons.rocket
  engine       | "Engine"    | 3          | icons.flame
  capsule      | "Capsule"   | 1          | icons.cone
  pump         | "Pump"      | 2          | icons.fuel
  sensor       | "Sensor"    | 1          | icons.gauge
}

// Returns a kind's name as it's written within a sentence, such as "wheel".
pub fn Kind.noun(self) -> Text { @name }

pub fn Kind.plural(self) -> Text { "{@name}s" }

// Returns an amount in words, such as "20 wheels".
pub fn Kind.amount(self, count: Int) -> Text { count.with_noun(@noun(), @plural()) }

// `inner` goes into the first subassembly, and `shared` may go into anything.
pub data Family { product: Kind, first: Kind, second: Kind, inner: Kind, shared: Kind }

pub const families: List<Family> = [
  Family { product: :bicycle, first: :wheel, second: :frame, inner: :tire, shared: :bolt },
  Family { product: :robot, first: :arm, second: :head, inner: :finger, shared: :motor },
  Family { product: :drone, first: :rotor, second: :camera, inner: :blade, shared: :cable },
  Family { product: :telescope, first: :eyepiece, second: :tube, inner: :filter, shared: :screw },
  Family { product: :sailboat, first: :mast, second: :hull, inner: :sail, shared: :rope },
  Family { product: :radio, first: :speaker, second: :tuner, inner: :magnet, shared: :chip },
  Family { product: :rocket, first: :engine, second: :capsule, inner: :pump, shared: :sensor },
]

// The families come round in turn, so that she never gets the same product twice running.
pub fn family_after(product: Kind) -> Family {
  next = families.find_where(family => family.product == product).map(at => at + 1) else 0
  families[next % families.size]
}

// Every shape ends in a shared part.
pub type Shape =
  // The product and its one subassembly both take the shared part.
  | triangle
  // Two subassemblies take it.
  | diamond
  // Two subassemblies take it, and so does the product.
  | kite
  // A diamond in which one subassembly has a part of its own too.
  | branched

// A part's kind, and the positions of the parts that it goes into.
pub data Place { kind: Kind, parents: List<Size> }

pub fn Family.places(self, shape: Shape) -> List<Place> {
  claim 3 <= result.size <= 5
  claim every at, place in result {
    place.parents.is_empty() == (at == 0)
      and (place.parents.size < 3 or (place.parents.size == 3 and place.parents[0] == 0))
      // Parts go only into the finished product and its own subassemblies, which come first.
      and every parent in place.parents {
        parent < at and (parent == 0 or result[parent].parents == [0])
      }
  }

  product = Place { kind: @product, parents: [] }
  first = Place { kind: @first, parents: [0] }
  second = Place { kind: @second, parents: [0] }
  inner = Place { kind: @inner, parents: [1] }
  match shape {
    :triangle => [product, first, Place { kind: @shared, parents: [0, 1] }]
    :diamond => [product, first, second, Place { kind: @shared, parents: [1, 2] }]
    :kite => [product, first, second, Place { kind: @shared, parents: [0, 1, 2] }]
    :branched => [product, first, second, inner, Place { kind: @shared, parents: [1, 2] }]
  }
}
