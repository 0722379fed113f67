// A career: three seasons, one after another, and the page that the coach has reached.
import random
import ./game { Choice, has_finished_shift }
import ./roster { ChildId, year_count }
import ./scoring { Report }
import ./season { Season }

// The game's page includes the lobby afterwards. `changes` comes between two years.
pub type Page = game | summary | changes | career

// All that the coach does to a career. The rest follows from the seed.
pub type Move = pick(Choice) | go_on | sit(ChildId?)

pub type Career {
  pub readonly seed: Int,
  pub readonly moves: List<Move> = [],
  // The season that's being played, or that has just ended.
  pub readonly season: Season,
  pub readonly page: Page = :game,
  pub readonly children_who_quit: Size = 0,
  earlier_years: List<List<Report>> = [],
  // The best total of the careers that were finished before this one.
  pub readonly earlier_best: Int?,
}

// The same seed and the same moves give the same career.
pub fn Career.new(seed: Int, earlier_best: Int? = none) -> Career {
  Career { seed, season: Season.new(seed), earlier_best }
}

// Makes a move, and plays any shift that it starts to the end. Returns false if it can't be made.
pub fn Career.replay(edit self, move: Move) -> Bool {
  match move {
    :pick(choice) if @season.game.phase is :choosing(_) => {
      @pick(choice)
      @finish_shift()
    }
    :sit(id) if @season.game.phase is :choosing(_) => @sit(id)
    :go_on if @season.game.phase is :over and @page is not :career => @go_on()
    else => return false
  }

  true
}

pub fn Career.pick(edit self, choice: Choice) {
  @season.game.pick(choice)
  @moves.push(:pick(choice))
}

pub fn Career.sit(edit self, id: ChildId?) {
  @season.game.sit(id)

  // Only the last of these at a whistle matters, so changes of mind can't make the save too large.
  if @moves.last() is some(:sit(_)) { _ = @moves.pop() }
  @moves.push(:sit(id))
}

pub fn Career.play_second(edit self) { @season.game.play_second() }

pub fn Career.finish_shift(edit self) {
  claim has_finished_shift((old @season).game, @season.game)

  @season.game.finish_shift()
}

// Moves on from the lobby, or from a page that follows it.
pub fn Career.go_on(edit self) {
  match @page {
    :game if @season.is_over() => @page = :summary
    :game => @season.start_next_game()
    :summary => @page = if @has_next_year() { :changes } else { :career }
    :changes => @start_next_year()
    :career => panic("the career is over")
  }

  @moves.push(:go_on)
}

pub fn Career.has_next_year(self) -> Bool { @season.year() < year_count }

pub fn Career.is_finished(self) -> Bool { not @has_next_year() and @page is not :game }

// The finished games of each year so far.
pub fn Career.years(self) -> List<List<Report>> { @earlier_years + [@season.reports()] }

pub fn Career.total(self) -> Int { @years().sum(reports => scoring.score(reports).total()) }

// The best total of any finished career, including this one.
pub fn Career.best(self) -> Int? {
  // The best is never lost or lowered, and a career that's given up never sets it.
  claim if @earlier_best is some(earlier) { result is some(best) and best >= earlier }
  claim if @is_finished() {
    result is some(best) and best >= @total() and (best == @total() or best == @earlier_best)
  } else {
    result == @earlier_best
  }

  if not @is_finished() { return @earlier_best }
  if @earlier_best is some(earlier) { max(earlier, @total()) } else { @total() }
}

fn Career.start_next_year(edit self) {
  @earlier_years.push(@season.reports())
  @children_who_quit += roster.ids().count(id => @season.departure(id) is some(:quits(_)))

  // Year 1 drew on the seed's stream 0.
  @season = @season.next_year(random.stream(@seed, @season.year()))
  @page = :game
}
