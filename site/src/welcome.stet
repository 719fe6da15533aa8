// What a visitor sees: the idea in a picture, beside the sign-in form.
import icons { Icon }
import ./sign_in { SignInForm }

pub view Welcome() {
  <main class="welcome">
    <div class="stack">
      <Icon name={icons.pen_tool} class="nib"/>
      <h1>"Which page to ink next"</h1>
      <p class="lead">
        "A progress board for a comic chapter. It puts the artist's pages in the order that keeps the assistants drawing, and shows the editor when the chapter will be done."
      </p>
      <Example
        caption="Three pages, inked by their numbers"
        inking={[("1", 5), ("2", 3), ("3", 1)]}
        backgrounds={[("", 5), ("1", 1), ("", 2), ("2", 4), ("3", 3)]}
      />
      <Example
        caption="With quick inking first, they're done five hours sooner"
        inking={[("3", 1), ("2", 3), ("1", 5)]}
        backgrounds={[("", 1), ("3", 3), ("2", 4), ("", 1), ("1", 1)]}
      />
    </div>
    <SignInForm/>
  </main>
}

// A bar is a page's number and its hours. One with no number is a wait.
view Example(caption: Str, inking: [(Str, Int)], backgrounds: [(Str, Int)]) {
  <figure>
    <figcaption>{caption}</figcaption>
    <Lane who="Artist" bars={inking} class="lane inking"/>
    <Lane who="Assistants" bars={backgrounds} class="lane backgrounds"/>
  </figure>
}

view Lane(who: Str, bars: [(Str, Int)], ...div) {
  <div aria-hidden="true" ...>
    <small>{who}</small>
    for i, (page, hours) in bars key i {
      <span class.idle={page.is_empty()} style.grid-column-end="span {hours}">{page}</span>
    }
  </div>
}
