import tasks
import server/scenarios
import ./crew { invited, joined, monday, published, signed_in, supervisor }
import ./main { play }
import ./reviews
import ./shifts
import ./people

with scenarios

test "a draft is its author's alone until it's published" {
  play(() => {
    (sam, ann) = (supervisor("sam"), joined("ann"))
    id = sam.send(Server.drafts.create(monday()))
    for other in [supervisor("sue"), signed_in("admin")] {
      expect other.send(Server.shifts.list()).is_empty()
      expect other.send(Server.drafts.get(id)) fails e and e.kind is :not_found
      change = Edit.of(monday(), monday(shorthand: ""))
      expect other.send(Server.drafts.save(id, change)) fails e and e.kind is :not_found
      seen = Seen.of(monday())
      expect other.send(Server.drafts.publish(id, seen)) fails e and e.kind is :not_found
      expect other.send(Server.drafts.delete(id, seen)) fails e and e.kind is :not_found
    }

    expect ann.send(Server.shifts.list()).is_empty()
    sam.send(Server.drafts.publish(id, Seen.of(monday())))
    expect ann.send(Server.shifts.list()).size == 1
  })
}

test "a player can't write a shift" {
  play(() => {
    expect joined("ann").send(Server.drafts.create(monday())) fails e
      and e.message == "Only a supervisor can write shifts."
  })
}

test "a supervisor who is made a player loses their drafts until they get the role back" {
  play(() => {
    ((sam, sam_id), admin) = (invited("sam", :supervisor), signed_in("admin"))
    (id, open_id) = (sam.send(Server.drafts.create(monday())), published(sam, monday()))
    admin.send(Server.people.set_role(sam_id, :player))

    (change, seen) = (Edit.of(monday(), monday(shorthand: "")), Seen.of(monday()))
    expect sam.send(Server.shifts.list()).map(it => it.heading.id) == [open_id]
    expect sam.send(Server.drafts.get(id)) fails e and e.kind is :forbidden
    expect sam.send(Server.drafts.save(id, change)) fails e and e.kind is :forbidden
    expect sam.send(Server.drafts.publish(id, seen)) fails e and e.kind is :forbidden
    expect sam.send(Server.drafts.delete(id, seen)) fails e and e.kind is :forbidden
    expect sam.send(Server.drafts.duplicate(open_id)) fails e and e.kind is :forbidden

    sam.send(Server.shifts.set_open(open_id, false))
    expect sam.send(Server.reviews.overview(open_id)).steps == monday().plan.steps

    admin.send(Server.people.set_role(sam_id, :supervisor))
    expect sam.send(Server.drafts.get(id)) == monday()
  })
}

test "a draft with a mistake is saved, but isn't published" {
  play(() => {
    (sam, flawed) = (supervisor("sam"), monday(shorthand: "+milk -milk -milk"))
    id = sam.send(Server.drafts.create(flawed))
    expect sam.send(Server.drafts.publish(id, Seen.of(flawed))) fails e
      and e.message == "This can't be published yet. Milk can only be collected once."
  })
}

test "a screen that's out of date can't overwrite, publish or delete a draft" {
  play(() => {
    (sam, shorter) = (supervisor("sam"), monday(shorthand: "+milk -milk"))
    id = sam.send(Server.drafts.create(monday()))
    _ = sam.send(Server.drafts.save(id, Edit.of(monday(), shorter)))
    (change, seen) = (Edit.of(monday(), monday(shorthand: "")), Seen.of(monday()))
    expect sam.send(Server.drafts.save(id, change)) fails e and e.code == "changed_elsewhere"
    expect sam.send(Server.drafts.publish(id, seen)) fails e and e.code == "changed_elsewhere"
    expect sam.send(Server.drafts.delete(id, seen)) fails e and e.code == "changed_elsewhere"
    expect sam.send(Server.drafts.get(id)) == shorter
  })
}

test "not even its author can change or delete a published shift" {
  play(() => {
    sam = supervisor("sam")
    id = published(sam, monday())
    change = Edit.of(monday(), monday(shorthand: "+milk -milk"))
    refusal = "This shift has been published, so it can't be changed."
    expect sam.send(Server.drafts.save(id, change)) fails e and e.message == refusal
    expect sam.send(Server.drafts.delete(id, Seen.of(monday()))) fails e and e.message == refusal
  })
}

test "when a draft is spoiled and published at once, just one of those happens" {
  play(() => {
    (sam, flawed) = (supervisor("sam"), monday(shorthand: "-milk"))
    id = sam.send(Server.drafts.create(monday()))
    simulate(only: [], () => {
      replies = tasks.map_index(2, i => if i == 0 {
        sam.post_call(Server.drafts.save(id, Edit.of(monday(), flawed)))
      } else {
        sam.post_call(Server.drafts.publish(id, Seen.of(monday())))
      })

      expect replies.count(reply => reply.status() == 200) == 1
      if replies[0].status() == 200 {
        expect sam.send(Server.drafts.get(id)) == flawed
      } else {
        expect sam.send(Server.reviews.overview(id)).steps == monday().plan.steps
      }
    })
  })
}
