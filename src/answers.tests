import calls { Seen }
import tasks
import server/scenarios { anonymous, kill, start }
import ./helpers { add_sample, asked_about, invited, report_all, signed_in }
import ./main { play }
import ./samples

with scenarios

test "a sample's demand has everyone's answers about it, and none about another" {
  play(() => {
    (buyer, ann) = (signed_in("buyer"), invited("ann"))
    (mug, tote) = (add_sample(buyer, "Mug"), add_sample(buyer, "Tote"))
    report_all(ann, mug, [12], uninterested: 1)
    report_all(buyer, mug, [8])
    report_all(ann, tote, [30])

    found = ann.send(Server.samples.one(mug)).demand
    expect found.asked == 3
    expect found.steps.map(step => "{step.buyers} at {step.price}") == ["2 at 8.00", "1 at 12.00"]
    expect ann.send(Server.answers.list(mug)).map(it => it.reporter) == ["Buyer", "ann", "ann"]
  })
}

test "staff remove only their own answers, and the buyer removes any" {
  play(() => {
    (buyer, ann, bo) = (signed_in("buyer"), invited("ann"), invited("bo"))
    mug = add_sample(buyer, "Mug")
    removing = Server.answers.remove(mug, ann.send(Server.answers.report(mug, :up_to(9))))
    expect not bo.send(Server.answers.list(mug))[0].may_remove
    expect bo.send(removing) fails e
      and e.message == "Only the buyer can remove a colleague's answer."

    remover = if each(true, false) { copy ann } else { copy buyer }
    expect remover.send(Server.answers.list(mug))[0].may_remove
    remover.send(removing)
    expect asked_about(ann, mug) == 0
    expect ann.send(removing) fails e and e.message == "That answer has already been removed."
  })
}

test "a stranger can't report or read an answer, and nobody can for a sample that isn't there" {
  play(() => {
    buyer = signed_in("buyer")
    mug = add_sample(buyer, "Mug")
    expect anonymous().send(Server.answers.report(mug, :up_to(9))) fails e and e.kind is :signed_out
    expect anonymous().send(Server.answers.list(mug)) fails e and e.kind is :signed_out
    expect buyer.send(Server.answers.report("cup", :up_to(9))) fails e and e.kind is :not_found
  })
}

test "answers from several tills at once are all counted" {
  play(() => {
    mug = add_sample(signed_in("buyer"), "Mug")
    tills = ["ann", "bo", "cy"].map(name => invited(name))
    simulate(only: [], () => {
      _ = tasks.map_index(6, i => tills[i % 3].post_call(Server.answers.report(mug, :up_to(9))))
      expect asked_about(tills[0], mug) == 6
    })
  })
}

test "an answer that races the deletion of its sample is either refused, or stops the deletion" {
  play(() => {
    (buyer, ann) = (signed_in("buyer"), invited("ann"))
    mug = add_sample(buyer, "Mug")
    deleting = Server.samples.delete(Seen.of(buyer.send(Server.samples.one(mug))))
    simulate(only: [], () => {
      statuses = tasks.map_index(2, i => {
        if i == 0 {
          buyer.post_call(deleting).status()
        } else {
          ann.post_call(Server.answers.report(mug, :up_to(9))).status()
        }
      })

      asked = ann.send(Server.samples.list()).map(sample => sample.demand.asked)
      expect (statuses == [200, 404] and asked.is_empty())
        or (statuses == [400, 200] and asked == [1])
    })
  })
}

test "an answer is counted once, even if the server crashes or its disk fails" {
  play(() => {
    (ann, mug) = (invited("ann"), add_sample(signed_in("buyer"), "Mug"))
    same_call = ann.with_header("idempotency-key", "first-answer")
    reporting = Server.answers.report(mug, :up_to(9))
    _ = simulate(() => same_call.post_call(reporting))
    _ = same_call.send(reporting)
    kill()
    start([])
    expect asked_about(ann, mug) == 1
  })
}
