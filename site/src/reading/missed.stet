// In a course, "except January 25" may name a session that she has just missed, and not next
// year's.
import ../rules/days { Day, Span }
import ./reader { Reader }

// A course's first and last days say whether an exception is one that she has missed. While they're
// being sought, no date is flagged for its year.
pub type CourseDays = no_course | sought | found(Span)

// Whether a course had begun by a day that has gone, and will be over before the next such day.
pub fn is_missed(reader: Reader, gone: Day, next: Day) -> Bool {
  reader.pass.course_days is :found(course)
    and course.first <= gone < reader.context.today
    and next > course.last
}

// The same, but while the course's days are still being sought, any such day may be.
pub fn may_be_missed(reader: Reader, gone: Day, next: Day) -> Bool {
  reader.pass.course_days == :sought or is_missed(reader, gone, next)
}
