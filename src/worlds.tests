// Draws the small sets of zones on which the program is compared with the model.
import random
import ./drawing { one_of }
import ./model { Data, Host, Row, Supply, Term, World }

// Draws a world from just a few of the names, since some faults need three or four records to meet.
pub fn crowded(seed: u64) -> World {
  var rng = random.new(seed), rows = List<Row>()
  hosts = rng.sample(Host.all, 2 + rng.below(4))
  for _ in 0..rng.below(10) {
    terms = List.filled_by(rng.below(4), _ => {
      host = one_of(edit rng, hosts)
      one_of(edit rng, [Term.include(host), :include(host), :include(host), :a(host), :mx(host)])
    })

    target = one_of(edit rng, hosts)
    others: List<Data> = [
      :ipv4,
      :note,
      :cname(target),
      :cname(target),
      :dname(target),
      :alias(target),
      :delegation,
      :mail(target),
      :garbled,
    ]
    data: Data = if rng.chance(0.35) { :senders(terms) } else { one_of(edit rng, others) }
    rows.push(Row { owner: one_of(edit rng, hosts), data, is_left_in_parent: rng.chance(0.15) })
  }

  supplies = [Supply.absent, :absent, :whole, :whole, :partial]
  World {
    rows,
    is_parent_partial: rng.chance(0.15),
    child: one_of(edit rng, supplies),
    sibling: one_of(edit rng, supplies),
  }
}

// The same zones, after some rows were dropped, and others were added or took a row's value.
pub fn edited(world: World, seed: u64) -> World {
  var rng = random.new(seed), rows = world.rows.filter(_ => rng.chance(0.8))
  for drawn in crowded(seed).rows.first_items(3) {
    owner = if world.rows.is_empty() or rng.chance(0.3) {
      drawn.owner
    } else {
      one_of(edit rng, world.rows).owner
    }

    rows.insert(rng.below(rows.size + 1), Row { ..drawn, owner })
  }

  World { ..world, rows, is_parent_partial: rng.chance(0.1) }
}

// The same zones, with NSEC3 and RRSIG records at some names.
pub fn signed(world: World, seed: u64) -> World {
  var rng = random.new(seed), rows = world.rows
  for owner in Host.all {
    for data in [Data.nsec3, :rrsig] {
      if rng.chance(0.25) {
        rows.push(Row { owner, data, is_left_in_parent: rng.chance(0.15) })
      }
    }
  }

  World { ..world, rows }
}

// The same zones, with an ALIAS record and addresses of either family at some of their names.
pub fn dual_stack(world: World, seed: u64) -> World {
  var rng = random.new(seed), rows = world.rows
  for row in world.rows {
    for data in [Data.ipv4, :ipv6, :alias(one_of(edit rng, world.rows).owner)] {
      if rng.chance(0.3) { rows.push(Row { ..row, data }) }
    }
  }

  World { ..world, rows }
}
