// The lemmas about lines, and the heirs in them.
part of family

// So "no surviving line" means just that there's no heir.
pub proof fn Family.line_survives_by_an_heir(self, head: Int, day: Date) {
  require 0 <= head < @people.size
  claim @has_surviving_line(head, day)
    == any person in 0..@people.size { @is_heir(person, head, day) }
  decreases @people.size - @rank(head)

  prove every person in 0..@people.size {
    if @is_heir(person, head, day) { @has_surviving_line(head, day) }
  } by {
    @line_survives_above(person, head, day)
  }

  prove every child in 0..@people.size {
    if @people[head].has_died_by(day)
        and @is_counted_child(child, head)
        and @has_surviving_line(child, day) {
      any person in 0..@people.size { @is_heir(person, head, day) }
    }
  } by {
    @line_survives_by_an_heir(child, day)
    @heirs_are_childrens_heirs(head, day)
  }
}

pub proof fn Family.heirs_are_childrens_heirs(self, head: Int, day: Date) {
  require 0 <= head < @people.size and @people[head].has_died_by(day)
  claim every person in 0..@people.size {
    @is_heir(person, head, day) == any child in 0..@people.size {
      @is_counted_child(child, head)
        and @has_surviving_line(child, day)
        and @is_heir(person, child, day)
    }
  } by {
    @reached_through_a_child(person, head, day)
    prove every child in 0..@people.size {
      if @is_heir(person, child, day) { @has_surviving_line(child, day) }
    } by {
      @line_survives_above(person, child, day)
    }
  }
}

pub proof fn Family.reached_through_a_child(self, person: Int, head: Int, day: Date) {
  require 0 <= head < @people.size and person != head
  claim @is_reached(person, head, day)
    == (@people[head].has_died_by(day) and any child in 0..@people.size {
      @is_counted_child(child, head) and @is_reached(person, child, day)
    })

  decreases max(person, 0)

  if 0 <= person < @people.size and @people[person].tie is :child_of(parent) and parent != head {
    @reached_through_a_child(parent, head, day)
  }
}

proof fn Family.line_survives_above(self, person: Int, head: Int, day: Date) {
  require 0 <= person < @people.size and 0 <= head < @people.size
  claim if @is_reached(person, head, day) and @has_surviving_line(person, day) {
    @has_surviving_line(head, day)
  }
}

pub proof fn Family.living_head_is_only_heir(self, head: Int, day: Date) {
  require 0 <= head < @people.size and @is_living(head, day)
  claim every person in 0..@people.size { @is_heir(person, head, day) == (person == head) } by {
    if person != head { @reached_through_a_child(person, head, day) }
  }
}

pub proof fn Family.line_is_within_parents(self, person: Int, child: Int, parent: Int) {
  require @is_counted_child(child, parent)
  claim if @is_in_line(person, child) { @is_in_line(person, parent) }
}
