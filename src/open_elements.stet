// The elements that are open at some point in an HTML page. An element's look is whatever the
// page's reader keeps about it.
import html

pub type OpenElements<T: Plain> {
  page: Element<T>,            // It's around all the others, and never ends.
  elements: List<Element<T>>,  // the innermost last
}

pub data Element<T> { name: Text, look: T }

pub fn OpenElements.new(page: T) -> OpenElements<T> {
  OpenElements { page: Element { name: "", look: page }, elements: [] }
}

pub fn OpenElements.innermost(self) -> read Element<T> { @elements.last() else @page }

// `look_inside` is given the look of the element around this one. A void one, such as <br>,
// never opens.
pub fn OpenElements.enter(edit self, name: Str, look_inside: fn(T) -> T) {
  if html.is_void(name) { return }
  look = look_inside(@innermost().look)
  @elements.push(Element { name, look })
}

// Ends the innermost element of that name, and any inside it that was left open. Returns its look,
// or none if no such element is open.
pub fn OpenElements.leave(edit self, name: Str) -> T? {
  at = try @elements.find_last_where(element => element.name == name)
  @elements.truncate(at + 1)
  @elements.remove(at).look
}
