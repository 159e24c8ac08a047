// Recording, reading and withdrawing facts.
import keys
import server/scenarios
import ../main { fake_keys }
import ./cabinets { with_moore_plane, with_topology }
import ./helpers { add_account, add_fact, expect_refusal, fact, listener, owner, withdraw }

with scenarios
with Keys, keys.KeyChecks = fake_keys()

test "a fact is recorded once, and can be withdrawn and corrected" {
  with_topology(() => {
    mistake = fact("the line", "compact", true)
    expect listener().post("/facts", mistake).body == "Recorded fact 1: the line is compact.\n"
    expect listener().post("/facts", mistake).body == "That is already fact 1.\n"
    expect listener().post("/facts", fact("the line", "compact", false)).body.lines() == [
      "That can't be recorded, because the line is compact.",
      "1. By fact 1, the line is compact.",
    ]

    withdraw("/facts/1")
    expect owner().delete("/facts/1").text_at("code") == "already_withdrawn"
    add_fact("the line", "compact", false)
    expect listener().get("/facts/1").body
      == "Fact 1, withdrawn by the owner: the line is compact.\nRecorded by the owner.\n"
    expect owner().post("/facts", `{"object":"the line","property":"normal"}`).status() == 400
  })
}

test "a fact that contradicts the theorems is refused, with the deduction" {
  with_topology(() => {
    add_fact("the Sorgenfrey plane", "Hausdorff", true)
    add_fact("the Sorgenfrey plane", "normal", false)

    refused = listener().post("/facts", fact("the Sorgenfrey plane", "compact", true))
    expect refused.status() == 409
    expect refused.body.lines() == [
      "That can't be recorded, because the Sorgenfrey plane is not compact.",
      "1. Assume that the Sorgenfrey plane is compact.",
      "2. By fact 1, the Sorgenfrey plane is Hausdorff.",
      "3. By theorem 1 applied to steps 1 and 2, since the Sorgenfrey plane is compact and is Hausdorff, it is normal.",
      "4. By fact 2, the Sorgenfrey plane is not normal.",
      "Steps 3 and 4 contradict each other, so the Sorgenfrey plane is not compact.",
    ]
  })
}

test "a fact is withdrawn once, and a second try says who did it" {
  with_moore_plane(() => {
    expect add_account("Ann", :collaborator).delete("/facts/2").json_at("sentences")
      == `["Withdrew fact 2: the Moore plane is not normal."]`
    expect_refusal(
      owner().delete("/facts/2"),
      409,
      "already_withdrawn",
      "Fact 2 was already withdrawn by Ann.",
    )
  })
}
