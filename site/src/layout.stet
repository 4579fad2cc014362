// What the screens share.
import avatar { Avatar }
import drafts
import icons { Icon }
import router
import widgets/dialog
import widgets/toasts
import widgets/tooltips
import ../../src/account
import ./name { Name }
import ./sign_in { SignInAgain }

// Goes around every screen.
pub view Layout(children: view()) {
  <title>"Consensus"</title>
  if Server.session_ended { <SignInAgain/> }

  // An invisible screen keeps its typing and its scroll position.
  <div class.signed-out={Server.session_ended}>children()</div>
  <dialog.ConfirmDialog/>
  <toasts.ToastList/>
  <tooltips.Tooltips/>

  // The last title wins, and the screen's may be private.
  if Server.session_ended { <title>"Sign in again"</title> }
}

// Goes around the screens that need no account.
pub view Doorway(children: view()) in Layout {
  <main class="flow narrow">children()</main>
}

// Goes around the screens that need an account.
pub view Shell(children: view()) in Layout {
  live me = await Server.account.me()
  live section = router.segments().first() else ""

  task live { await Server.follow_changes() }

  <div class="shell">
    <header>
      <a class="brand" href="/"><Icon name={icons.git_merge}/>"Consensus"</a>
      <nav>
        <NavLink
          href="/"
          icon={icons.git_pull_request}
          label="Proposals"
          is_current={@section is "" | "new" | "proposals"}
        />
        <NavLink
          href="/decisions"
          icon={icons.gavel}
          label="Decisions"
          is_current={@section == "decisions"}
        />
        <NavLink
          href="/maintainers"
          icon={icons.users}
          label="Maintainers"
          is_current={@section == "maintainers"}
        />
        <NavLink
          href="/process"
          icon={icons.scale}
          label="Process"
          is_current={@section == "process"}
        />
        <NavLink href="/log" icon={icons.scroll_text} label="Log" is_current={@section == "log"}/>
        if @me.is_chair {
          <NavLink
            href="/people"
            icon={icons.key_round}
            label="Accounts"
            is_current={@section == "people"}
          />
        }
      </nav>
      <div class="row">
        <a class="button ghost" href="/account" aria-label="Your account">
          <Avatar name={@me.name}/><Name class="my-name" name={@me.name}/>
        </a>
        // This waits for unfinished saves itself, and holds even if the tab is closed meanwhile.
        <button class="ghost" on.click={Server.sign_out("/")}>"Sign out"</button>
      </div>
    </header>
    <main class="flow">
      children()
      <drafts.UnsavedDrafts/>
    </main>
  </div>
}

view NavLink(icon: icons.Drawing, label: Str, is_current: Bool, ...a) {
  <a aria-current={if is_current { "page" }} ...>
    <Icon name={icon}/>{label}
  </a>
}

// An input and its label. If what's typed is refused, Stet puts the reason after the label, inside
// the div.
pub view Field(label: Str, ...input) {<div><label>{label} <input .../></label></div>}
