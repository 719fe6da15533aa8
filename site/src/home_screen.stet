// The first screen, with each studio that someone works in.
import ../../src/studios
import ./layout { Field, Shell }

view HomeScreen() at "/" in Shell {
  live mine = await Server.studios.mine()

  <title>"Your studios"</title>
  <h1>"Your studios"</h1>
  for studio in @mine {
    <section>
      <header><h2>{studio.name}</h2><span class="badge">{studio.my_role.label}</span></header>
    </section>
  }
  <form
    class="card short-form"
    on.submit={
      _ = await Server.studios.start(form)
      form.reset()
    }
  >
    <Field label="Studio or series name" name="name" required autocomplete="off"/>
    <button class="primary">"Start the studio"</button>
  </form>
}
