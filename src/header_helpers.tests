// What the tests of headers.stet share.
import ./headers { Headers }
import ./machine { Machine }

pub fn word_machine() -> Machine {
  Machine.new(8, [(:short, 2), (:int, 2), (:long, 4), (:pointer, 6), (:word_pointer, 4)])
}

pub fn headers_of(text: Str, machine: Machine = word_machine()) -> Headers {
  var headers = Headers.new(machine)
  headers.read("a.h", text)
  headers
}

pub fn listed_names(found: Headers) -> List<Text> { found.listed().map(it => it.name) }
