// The card about the hen who's being watched.
import icons { Icon }
import ../life/egging { Side }
import ../life/profile { Profile, name_of }
import ../rules/memory { Bond }
import ./sun
import ./watching

table in_words(bond: Bond) -> Str {
  :friend  => "Friend of"
  :beat    => "Beat"
  :lost_to => "Lost to"
}

pub view Card(profile: Profile) {
  <aside class="hen" aria-label="The hen that you're watching">
    <header>
      <h2><span class="swatch plumage-{profile.plumage.name}"></span>{name_of(profile.hen)}</h2>
      <button class="ghost icon small" aria-label="Stop watching" on.click={watching.stop()}>
        <Icon name={icons.x}/>
      </button>
    </header>
    if profile.is_perched {
      <div class="pecks">
        for side in Side.all {
          <button class="small" disabled={sun.is_dark} on.click={watching.egg_on(side)}>
            "Peck {side.name}"
          </button>
        }
      </div>
    }
    <div class="about">
      <p class="upshot" role="status">
        if watching.upshot is some(upshot) { {upshot.line()} }
      </p>
      <p>{profile.doing}</p>
      if profile.is_cut_off { <p class="out-of-reach">"She's cut off from the floor."</p> }
      if profile.memories.is_empty() { <p class="muted">"Every hen is a stranger to her."</p> }
      <ul>
        for known in profile.memories {
          <li>
            <span class="bond-{known.bond.name}">{in_words(known.bond)}</span>
            <button class="plain" on.click={watching.choose(known.hen)}>
              <span class="swatch plumage-{known.plumage.name}"></span>{name_of(known.hen)}
            </button>
          </li>
        }
      </ul>
    </div>
  </aside>
}
