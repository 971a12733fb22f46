// The links between screens, with a count beside any that needs attention.
import icons { Icon }
import router
import ../../src/account { Me }
import ../../src/my_beds
import ../../src/people

pub view MainLinks(me: Me) {
  <nav>
    <Link href="/" section=""><Icon name={icons.map}/>"Garden"</Link>
    <Link href="/my-beds" section="my-beds">
      <Icon name={icons.shovel}/>"My beds"
      if me.is_let_in { <BlockedPlanCount/> }
    </Link>
    <Link href="/history" section="history"><Icon name={icons.scroll_text}/>"History"</Link>
    <Link href="/families" section="families"><Icon name={icons.leaf}/>"Families"</Link>
    if me.is_coordinator {
      <Link href="/manage/layout" section="manage">
        <Icon name={icons.clipboard_list}/>"Manage"<WaitingCount/>
      </Link>
    }
  </nav>
}

pub view ManageLinks() {
  <nav class="sections" aria-label="Manage the garden">
    <Link href="/manage/layout" section="layout" depth={1}>"Layout"</Link>
    <Link href="/manage/assignments" section="assignments" depth={1}>"Assignments"</Link>
    <a href="/families">"Rest periods"</a>
    <Link href="/manage/people" section="people" depth={1}>"People "<WaitingCount/></Link>
  </nav>
}

// A link is marked as current while its `section` is the part of the path at that `depth`.
view Link(section: Str, depth: Int = 0, children: view(), ...a) {
  <a aria-current={if (router.segments().get(depth) else "") == section { "page" }} ...>
    children()
  </a>
}

view BlockedPlanCount() {
  live blocked = Server.my_beds.blocked_plan_count()

  <Count count={@blocked else 0} title="Blocked plans"/>
}

view WaitingCount() {
  live everyone = Server.people.list()
  live waiting = @everyone?.count(person => person.role is :waiting and not person.is_disabled)

  <Count count={@waiting else 0} title="People waiting to be let in"/>
}

view Count(count: Int, ...span) {if count > 0 { <span class="badge warning" ...>"{count}"</span> }}
