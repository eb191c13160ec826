// Who taught whom. People are known here only by their ids.
import server/store

// `generation` counts the teachers above a student.
data Link { teacher: Text, generation: Size }

// Every student is one generation below their teacher, which leaves no room for a loop. That's
// tested whenever a Lineage is read from the disk, and proved for the code that makes one.
pub type Lineage { links: Map<Text, Link> = Map() }  // by student
  where has_right_generations(links)

pub Lineage is store.Row

fn has_right_generations(links: Map<Text, Link>) -> Bool {
  every _, link in links { link.generation == generation_in(links, link.teacher) + 1 }
}

fn generation_in(links: Map<Text, Link>, person: Str) -> Size {
  links.get(person)?.generation else 0
}

pub fn Lineage.new() -> Lineage { Lineage {} }

pub fn Lineage.teacher_of(self, person: Str) -> Str? {
  link = try @links.get(person)
  link.teacher
}

pub fn Lineage.generation_of(self, person: Str) -> Size { generation_in(@links, person) }

pub fn Lineage.has_students(self, person: Str) -> Bool {
  @links.any((_, link) => link.teacher == person)
}

// Whether `test` holds for everyone who has a teacher.
pub fn Lineage.all_students(self, test: fn(Text) -> Bool) -> Bool {
  @links.all((student, _) => test(student))
}

// Whether `person` is `elder`, or learned from them through any chain.
pub fn Lineage.descends_from(self, person: Str, elder: Str) -> Bool {
  claim result == @has_chain(person, elder)

  var current = person
  while current != elder {
    invariant @has_chain(current, elder) == @has_chain(person, elder)

    current = @teacher_of(current) else return false
  }

  true
}

spec fn Lineage.has_chain(self, person: Str, elder: Str) -> Bool {
  decreases @generation_of(person)

  person == elder or (@teacher_of(person) is some(teacher) and @has_chain(teacher, elder))
}

// Gives `student` another teacher, or none. Returns none if that would make them their own teacher.
pub fn Lineage.with_teacher(self, student: Str, teacher: Str?) -> Lineage? {
  claim (result is none) == (teacher is some(chosen) and @has_chain(chosen, student))
  claim if result is some(changed) {
    changed.teacher_of(student) == teacher and every other: Text {
      other == student or changed.teacher_of(other) == @teacher_of(other)
    }
  }

  if teacher is some(chosen) and @descends_from(chosen, student) { return none }

  // Everyone who descends from the student moves up or down with them.
  generation = if teacher is some(chosen) { @generation_of(chosen) + 1 } else { 0 }
  shift = generation - @generation_of(student)
  var links = Map<Text, Link>()
  for person, link in @links {
    invariant every done: Text {
      if done != student and not _rest.has(done) and @links.get(done) is some(was) {
        links.get(done) is some(now)
          and now.teacher == was.teacher
          and now.generation == was.generation + (if @has_chain(done, student) { shift } else { 0 })
      } else {
        not links.has(done)
      }
    }

    if person == student { continue }
    moved = if @descends_from(person, student) { link.generation + shift } else { link.generation }
    links[person] = Link { teacher: link.teacher, generation: moved }
  }

  if teacher is some(chosen) { links[student] = Link { teacher: chosen, generation } }
  prove has_right_generations(links)
  Lineage { links }
}

// ## Why there's never a loop

pub proof fn nobody_is_their_own_teacher(lineage: Lineage, person: Str) {
  claim if lineage.teacher_of(person) is some(teacher) { not lineage.has_chain(teacher, person) }

  if lineage.teacher_of(person) is some(teacher) { chains_lead_up(lineage, teacher, person) }
}

proof fn chains_lead_up(lineage: Lineage, person: Str, elder: Str) {
  decreases lineage.generation_of(person)
  claim if lineage.has_chain(person, elder) {
    lineage.generation_of(elder) <= lineage.generation_of(person)
  }

  if lineage.teacher_of(person) is some(teacher) { chains_lead_up(lineage, teacher, elder) }
}
