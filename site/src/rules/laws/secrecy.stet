// A seedling's nature is hidden until it flowers.
import ../game { Game, Move }
import ../grove { Grove, Plot, plot_count }
import ../harvest { pick }
import ../palm { Palm, look_alike }
import ../seen { see, see_plot }
import ../sharing { requests_of }
import ../valley { Village }
import ./moves
import ./water { shares_drunk }

// A seedling shows itself only by flowering, with all its waiting done.
pub spec fn seedlings_wait(before: Game, after: Game) -> Bool {
  every plot in 0..plot_count {
    if before.grove.plots[plot] is some(was) and after.grove.plots[plot] is some(now) {
      now.years_to_go >= was.years_to_go - (after.year - before.year)
        and (now.is_known == was.is_known or (was.years_to_go == 0 and now.bloom is :flowering(_)))
    }
  }
}

// Whether two games differ only in their luck, their hidden seedlings' natures and their
// chronicles.
pub spec fn games_look_alike(a: Game, b: Game) -> Bool {
  groves_look_alike(a.grove, b.grove)
    and a.book == b.book
    and (a.year, a.season, a.week, a.climbs_made) == (b.year, b.season, b.week, b.climbs_made)
    and a.pouches == b.pouches
    and a.pickings == b.pickings
    and a.stones == b.stones
    and a.orchards == b.orchards
    and a.works == b.works
    and a.silver == b.silver
    and a.earnings == b.earnings
}

spec fn groves_look_alike(a: Grove, b: Grove) -> Bool {
  every plot in 0..plot_count { plots_look_alike(a.plots[plot], b.plots[plot]) }
}

spec fn plots_look_alike(one: Palm?, other: Palm?) -> Bool {
  one == other or (one is some(a) and other is some(b) and not a.is_known and look_alike(a, b))
}

spec fn shows_a_seedling(game: Game, move: Move) -> Bool {
  move == :begin_spring and any plot in game.grove.plots {
    plot is some(palm) and not palm.is_known and palm.is_watered and palm.years_to_go == 0
  }
}

// The page is given the very same thing, whatever the hidden seedlings are. Of a game's luck, it's
// told only the droughts so far and next year's.
pub proof fn nothing_seen_tells(a: Game, b: Game) {
  require games_look_alike(a, b) and a.chronicle == b.chronicle
  require every year in 1..=a.year + 1 { a.is_drought(year) == b.is_drought(year) }
  claim see(a) == see(b)

  prove every plot in 0..plot_count { see_plot(a, plot) == see_plot(b, plot) } by {
    plots_are_seen_alike(a, b, plot)
  }

  prove see(a).plots == see(b).plots

  needs_are_alike(a.grove, b.grove)
  prove a.usual_flow() == b.usual_flow()
  prove a.flow() == b.flow()

  sharings_are_alike(a, b)
  prove a.seeds() == b.seeds()
  prove see(a).droughts == see(b).droughts
}

proof fn plots_are_seen_alike(a: Game, b: Game, plot: Plot) {
  require games_look_alike(a, b)
  claim see_plot(a, plot) == see_plot(b, plot)

  prove every village in Village.all { a.can_give(plot, village) == b.can_give(plot, village) }
  prove see_plot(a, plot)?.wanted_by == see_plot(b, plot)?.wanted_by
  prove every village in Village.all { a.can_found(plot, village) == b.can_found(plot, village) }
  prove see_plot(a, plot)?.has_room_in == see_plot(b, plot)?.has_room_in
  prove see_plot(a, plot)?.can_ever_be_copied == see_plot(b, plot)?.can_ever_be_copied
  prove see_plot(a, plot)?.copying_by_the_end == see_plot(b, plot)?.copying_by_the_end
}

proof fn needs_are_alike(a: Grove, b: Grove) {
  require groves_look_alike(a, b)
  claim a.water_need() == b.water_need()

  prove every plot in 0..plot_count { shares_drunk(a.plots[plot]) == shares_drunk(b.plots[plot]) }
}

// The water is shared out alike, so the palms that are left dry give nothing away.
proof fn sharings_are_alike(a: Game, b: Game) {
  require games_look_alike(a, b) and a.is_drought(a.year) == b.is_drought(b.year)
  claim a.sharing() == b.sharing() and a.is_water_shared() == b.is_water_shared()

  prove requests_of(a.grove.plots, a.year) == requests_of(b.grove.plots, b.year)
  prove a.flow() == b.flow()
}

// A refusal gives nothing away. Luck also picks the droughts, which the player is told of.
pub proof fn no_refusal_tells(a: Game, b: Game, move: Move) {
  require games_look_alike(a, b) and a.is_drought(a.year) == b.is_drought(b.year)
  claim moves.is_allowed(a, move) == moves.is_allowed(b, move)
}

// Games that look alike still do after any move, and so after any number, until a seedling flowers.
// Even then, those that stay hidden stay alike. Nothing calls this, as it's here to be proved.
pub fn no_move_tells(edit a: Game, edit b: Game, move: Move) {
  // The water that there is to share depends on the drought, which the player is told of.
  spec has_same_water = old a.is_drought(old a.year) == old b.is_drought(old b.year)
  spec were_alike = games_look_alike(old a, old b) and (move != :share_water or has_same_water)
  claim if succeeds and were_alike and not shows_a_seedling(old a, move) { games_look_alike(a, b) }
  claim if succeeds and were_alike {
    every plot in 0..plot_count {
      if a.grove.plots[plot]?.is_known == false {
        plots_look_alike(a.grove.plots[plot], b.grove.plots[plot])
      }
    }
  }

  spec (was_a, was_b) = (a, b)
  a.play(move)
  b.play(move)
  prove if were_alike and move == :share_water { was_a.sharing() == was_b.sharing() } by {
    sharings_are_alike(was_a, was_b)
  }

  prove if were_alike and not shows_a_seedling(was_a, move) { groves_look_alike(a.grove, b.grove) }

  prove if groves_look_alike(a.grove, b.grove) { pick(a.grove) == pick(b.grove) } by {
    harvests_are_alike(a.grove, b.grove)
  }
}

// A hidden seedling bears nothing, so it makes no difference to what's picked.
proof fn harvests_are_alike(a: Grove, b: Grove) {
  require groves_look_alike(a, b)
  claim pick(a) == pick(b)
}
