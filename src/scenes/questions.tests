// Questions about one object.
import keys
import server/scenarios
import ../main { fake_keys }
import ./cabinets { with_topology }
import ./helpers { add_fact, add_objects, listener, object_path, question, verdict, withdraw }

with scenarios
with Keys, keys.KeyChecks = fake_keys()

test "a deduced property is explained from the facts up" {
  with_topology(() => {
    add_fact("the circle", "compact", true)
    add_fact("the circle", "metrizable", true)
    expect listener().get(question("the circle", "normal")).body.lines() == [
      "Yes, the circle is normal.",
      "1. By fact 1, the circle is compact.",
      "2. By fact 2, the circle is metrizable.",
      "3. By theorem 2 applied to step 2, since the circle is metrizable, it is Hausdorff.",
      "4. By theorem 1 applied to steps 1 and 3, since the circle is compact and is Hausdorff, it is normal.",
    ]

    withdraw("/facts/1")
    expect listener().get(question("the circle", "normal")).body
      == "It is not known whether the circle is normal.\n"
  })
}

test "lacking a theorem's premise says nothing about its conclusion" {
  with_topology(() => {
    add_fact("the line", "compact", false)
    expect listener().get(question("the line", "compact")).body
      == "No, the line is not compact.\n1. By fact 1, the line is not compact.\n"
    expect verdict("the line", "normal") == "unknown"
  })
}

test "an object's profile tells recorded from deduced, and lacking from unknown" {
  with_topology(() => {
    add_objects(["ℝ/ℚ"])
    add_fact("ℝ/ℚ", "Hausdorff", false)
    add_fact("ℝ/ℚ", "compact", true)
    expect listener().get(object_path("ℝ/ℚ")).body.lines() == [
      "As far as is known, ℝ/ℚ has 1 property and lacks 2, with 1 undecided.",
      "1. It is compact, by fact 2.",
      "2. It is not Hausdorff, by fact 1.",
      "3. It is not metrizable, by deduction.",
      "4. It is not known whether it is normal.",
    ]
  })
}
