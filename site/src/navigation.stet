// The links to the screens that a person may use.
import icons { Icon }
import router
import ../../share/actions { Me }
import ../../src/offers
import ../../src/people
import ../../src/requests

pub view Navigation(me: Me) {
  <nav>
    if me.may(:see_drawer) {
      <NavLink to="drawer" icon={icons.layout_grid} label="Drawer"/>
      <NavLink to="spares" icon={icons.gift} label="Spares"/>
      <RequestsLink/>
      <NavLink to="catalog" icon={icons.book_open} label="Catalog"/>
    }
    if me.may(:browse) {
      <NavLink to="browse" icon={icons.gift} label="Spares"/>
      <MyRequestsLink/>
    }
    if me.may(:manage_people) { <PeopleLink/> }
  </nav>
}

view RequestsLink() {
  live count = Server.requests.undecided_count()

  <NavLink to="requests" icon={icons.inbox} label="Requests" count={@count else 0}/>
}

view MyRequestsLink() {
  live mine = Server.offers.my_requests()
  live count = (@mine else []).count(request => request.progress is :promised)

  <NavLink to="my-requests" icon={icons.inbox} label="My requests" count={@count}/>
}

view PeopleLink() {
  live everyone = Server.people.list()
  live count = (@everyone else []).count(person => person.is_waiting)

  <NavLink to="people" icon={icons.users} label="People" count={@count}/>
}

// `count` is how many things are waiting on that screen.
view NavLink(to: Str, icon: icons.Drawing, label: Str, count: Int = 0) {
  <a href="/{to}" aria-current={if router.segments().first() == to { "page" }}>
    <Icon name={icon}/>
    {label}
    if count > 0 { <span class="badge primary">{count}</span> }
  </a>
}
