// The cabinets that scenes start from.
import ../main { with_server }
import ./helpers { add_fact, add_objects, add_properties, add_theorem, owner, theorem }

// Most scenes add to this cabinet, which has no facts yet.
pub fn with_one_theorem(objects: [Str], scene: fn()) {
  with_server(() => {
    add_properties(["compact", "Hausdorff", "normal"])
    add_theorem(["compact", "Hausdorff"], "normal", source: "Munkres")
    add_objects(objects)
    scene()
  })
}

pub fn with_topology(scene: fn()) {
  with_one_theorem(["the circle", "the line", "the Sorgenfrey plane"], () => {
    add_properties(["metrizable"])
    add_theorem(["metrizable"], "Hausdorff")
    scene()
  })
}

pub fn with_examples(scene: fn()) {
  with_topology(() => {
    add_fact("the circle", "compact", true)
    add_fact("the circle", "metrizable", true)
    add_fact("the Sorgenfrey plane", "Hausdorff", true)
    add_fact("the Sorgenfrey plane", "normal", false)
    scene()
  })
}

// This is README.md's first example.
pub fn with_moore_plane(scene: fn()) {
  with_one_theorem(["the Moore plane", "the long line"], () => {
    add_fact("the Moore plane", "Hausdorff", true)
    add_fact("the Moore plane", "normal", false)
    add_fact("the long line", "Hausdorff", true)
    scene()
  })
}

// These are enough objects for several pages.
pub fn with_spaces(scene: fn()) {
  spaces: List<Str> = [
    "Arens square", "Cantor set", "Fort space", "Moore plane", "Sierpiński space", "unit interval",
  ]

  with_one_theorem(spaces, () => {
    for object in ["Cantor set", "unit interval"] {
      for property in ["compact", "Hausdorff"] { add_fact(object, property, true) }
    }

    scene()
  })
}

pub const finite_excludes_infinite = theorem(["finite"], "infinite", holds: false)

pub const otherwise_infinite = theorem([], "infinite", lacks: ["finite"])

pub const otherwise_hyperconnected = theorem(["cofinite"], "hyperconnected", lacks: ["finite"])

pub fn add_sizes() {
  add_properties([
    "finite", "infinite", "cofinite", "discrete", "hyperconnected", "locally connected",
  ])
  add_objects(["Sierpiński space", "the real line", "the rational line", "X"])
  add_fact("Sierpiński space", "finite", true)
  add_fact("the real line", "finite", false)
  add_fact("the rational line", "infinite", true)
  add_fact("X", "cofinite", true)
}

pub fn with_cases(scene: fn()) {
  with_server(() => {
    add_sizes()
    expect owner().post("/theorems", finite_excludes_infinite).status() == 201
    expect owner().post("/theorems", otherwise_infinite).status() == 201
    add_theorem(["cofinite", "finite"], "discrete")
    expect owner().post("/theorems", otherwise_hyperconnected).status() == 201
    add_theorem(["discrete"], "locally connected")
    add_theorem(["hyperconnected"], "locally connected")
    scene()
  })
}

fn perch(pigeon: Int, hole: Int) -> Text { "pigeon {pigeon} in hole {hole}" }

// Being crowded puts 11 pigeons into 10 holes of their own.
pub fn add_pigeons() {
  add_properties(["crowded"])
  for pigeon in 1..=11 {
    perches = List.filled_by(10, i => perch(pigeon, i + 1))
    for name in perches { add_properties([name]) }

    add_theorem(["crowded"], perches[9], lacks: perches[..9].map(name => name[..]))
    for other in 1..pigeon {
      for hole in 1..=10 {
        add_theorem([perch(other, hole)], perch(pigeon, hole), holds: false)
      }
    }
  }
}
