// The requests that only look at the garden.
import ./almanac
import ./names { Name }
import ./pictures
import ./protocol { Query }
import ./refusal { Refusal }
import ./reports
import ./shade
import ./shaft
import ./state { State }

// Returns the reply.
pub fn answer(garden: State, gardener: Name, query: Query) -> Text {
  match query {
    :map(none) => pictures.from_above(garden, gardener)
    :map(some(level)) => pictures.slice(garden, gardener, level)
    :side(row) => pictures.from_the_side(garden, gardener, row)
    :almanac(:week) => almanac.week(garden.hour)
    :almanac(:season(season)) => almanac.season_map(garden, season)
    :almanac(:spot(spot)) => almanac.year_in(garden, spot.ground() else fail Refusal.in_rock)
    :almanac(:cell(cell)) => almanac.year_in(garden, cell)
    :shade(days) => shade.report(garden, gardener, days)
    :plants(named) => {
      owner = named else gardener
      garden.check_gardener(owner)
      reports.plants_of(garden, owner)
    }
    :show(id) => reports.plant_in_full(id, garden.plant(id))
    :gardeners => reports.standings(garden)
    :news => reports.recent_news(garden, gardener)
    :help => help()
    :help_with_plants => help_with_plants()
  }
}

fn help() -> Text {
  """
    A SPOT is a place on the map, such as h8, and h8:3 is level 3 there. A PLANT is its number.
    {protocol.list_commands()}
    """
}

fn help_with_plants() -> Text {
  """
    A plant is made of shoots, each with one leaf. A leaf in full sun earns about 4 energy an hour.
    Each hour that it can afford to, it grows a shoot near the leaf with the most recent light,
    or toward its stake if it has one. Once it's full size, prune dark shoots to make room.
    A full-size plant spends each full store on one fruit, on its best-lit shoot that has none.
    Fruit falls with its shoot, so harvest it first. It counts for the year in which you pick it.
    A plant withers if it catches no light for a whole year, and in the end it dies of old age.
    A vine has to touch rock, a tree or its stake. Nothing grows above level {shaft.top_growing_level}.
    {reports.kinds_of_plant().trim_end()}
    Spread, rise and droop are how far it can get from its root: sideways, up and down.
    """
}
