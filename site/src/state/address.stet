// The notebook is kept in the address, so it outlasts a reload and can be sent to someone.
import router
import widgets/toasts
import ../model/examples { Example }
import ../model/link
import ../model/notebook { Notebook }

pub live text = router.fragment()

pub fn first_notebook() -> Notebook { link.decode(router.fragment()) else first_example() }

pub fn save(book: Notebook) { router.replace("#{link.encode(book)}") }

// The browser's Back button undoes this.
pub fn save_as_new(book: Notebook) { router.step("#{link.encode(book)}") }

// The notebook that the address has, unless that's the open one.
pub fn other_than(open: Notebook) -> Notebook? {
  if @text == link.encode(open) { return none }
  linked = link.decode(@text)
  if linked is none and @text != "" {
    toasts.show("That link is damaged, so here’s an example instead.", kind: :warning)
  }

  linked else first_example()
}

fn first_example() -> Notebook { Notebook(Example.three_planes.system()) }
