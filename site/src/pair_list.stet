// The pairs that a class's teacher keeps apart.
import icons { Icon }
import text_search
import widgets/combobox { Option }
import widgets/dialog
import ../../share/apart { Pair, pair_of }
import ../../share/name_order
import ../../src/pairs { Clash }
import ../../src/roster { Entry }
import ./layout { DialogButtons }
import ./wording { listed }

// Students may be looking at this screen, so no pair is fetched until the teacher asks.
pub view PairSection(class_id: Text, students: List<Entry>) {
  var is_shown = false

  <section class="screen-only">
    <header>
      <hgroup>
        <h2>"Keep apart"</h2>
        <p>"Pairs of students who mustn't share a team. Only you can see them."</p>
      </hgroup>
      <button aria-expanded={@is_shown} on.click={@is_shown = not @is_shown}>
        if @is_shown {
          <Icon name={icons.eye_off}/>"Hide pairs"
        } else {
          <Icon name={icons.eye}/>"Show pairs"
        }
      </button>
    </header>
    if @is_shown { <PairList class_id={class_id} students={students}/> }
  </section>
}

data Added { pair: Pair, clashes: List<Clash> }

view PairList(class_id: Text, students: List<Entry>) {
  live saved = Server.pairs.list(class_id)
  var added: Added? = none

  fn add(one: Text, other: Text) {
    @added = none
    clashes = await Server.pairs.add(class_id, one, other)
    @added = Added { pair: pair_of(one, other) else panic("the server took them"), clashes }
  }

  <div class="stack">
    // allow(unchecked-edit): The fields start empty, and only add a pair.
    <form
      class="new-pair"
      data-never-store=""
      on.submit={
        await add(form)
        form.reset()
      }
    >
      <StudentField name="one" label="Student" students={students}/>
      <StudentField name="other" label="Keep apart from" students={students}/>
      <button>"Add pair"</button>
    </form>
    if @saved is some(pairs) {
      if @added is some(news) and pairs.has(news.pair) {
        <AddedNotice names={names_in(news.pair, students)} clashes={news.clashes}/>
      }
      if pairs.is_empty() { <p class="empty">"Nobody is kept apart."</p> }
      <ul class="list pairs">
        for pair in in_name_order(pairs, students) key pair {
          <PairRow class_id={class_id} pair={pair} names={names_in(pair, students)}/>
        }
      </ul>
    }
  </div>
}

view StudentField(name: HtmlName, label: Str, students: List<Entry>) {
  var search = ""
  live matches = students.filter(student => text_search.contains(student.name, @search))

  <div>
    <label for="pair-{name}">{label}</label>
    <combobox.SearchableSelect
      id="pair-{name}"
      name={name}
      options={@matches.map(student => Option { value: student.id, label: student.name })}
      not_an_option="Choose a student from the list."
      required
      on.search={@search = value}
    />
  </div>
}

// This isn't a toast, which would follow the teacher to a screen that the class sees.
view AddedNotice(names: Str, clashes: List<Clash>) {
  <div role="status" class="alert added" class.warning={not clashes.is_empty()}>
    <div>
      if clashes.is_empty() {
        <p>"{names} will be kept apart."</p>
      } else {
        <p>"{names} already share a team in these projects. Nobody has been moved."</p>
        <ul>
          for clash in clashes {
            <li>
              <a href="/projects/{clash.project_id}">{clash.title}</a>
              if clash.is_published { ", which is published" } else { ", which isn't published" }
            </li>
          }
        </ul>
      }
    </div>
  </div>
}

// This draws its own dialog. If the screen changed during `dialog.confirm`, a notice would quote
// the question on the next one.
view PairRow(class_id: Text, pair: Pair, names: Text) {
  var is_asking = false

  <li>
    <div class="name">{names}</div>
    <button class="small ghost" aria-label="Remove the pair {names}" on.click={@is_asking = true}>
      "Remove"
    </button>
    if @is_asking {
      <dialog.Dialog aria-label="Remove a pair" on.close={@is_asking = false}>
        <form on.submit={await Server.pairs.remove(class_id, pair.first, pair.second)}>
          <h2>"Let {names} share a team?"</h2>
          <DialogButtons accept="Remove pair" on.cancel={@is_asking = false}/>
        </form>
      </dialog.Dialog>
    }
  </li>
}

fn in_name_order(pairs: [Pair], students: [Entry]) -> List<Pair> {
  pairs.sorted_by(pair => {
    name_order.positions([pair.first, pair.second], students, it => it.id).sorted()
  })
}

fn names_in(pair: Pair, students: [Entry]) -> Text {
  listed(students.filter(student => pair.has(student.id)).map(student => Text(student.name)))
}
