// Sends each person on to their own first screen, or has them wait to be let in.
import router
import ../../src/account
import ./layout { Empty, Shell }

view HomeScreen() at "/" in Shell {
  live me = await Server.account.me()

  task go_on {
    restart on @me

    if @me.may(:see_drawer) { router.replace("/drawer") }
    if @me.may(:browse) { router.replace("/browse") }
  }

  if @me.allowed.is_empty() {
    <Empty title="You're on the list">
      <p>"The collector still has to let you in. This page will open up as soon as that's done."</p>
    </Empty>
  }
}
