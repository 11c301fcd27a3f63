// Who is watching each refuge.
//
// The first rounds of removal look through all the watches, which is quickest while most have work
// to do. But a game can have as many rounds as states. So later the watches are filed here, and a
// round only gets those whose refuges have just lost something.

// Filing the watches costs a small part of what so many rounds do.
pub const default_scanned_rounds = 64

const no_link = u32.max_value()

// A refuge's watchers are a chain, and so are the links that are free.
type Link<T> { watcher: T, next: u32 }

pub type Watchers<T> { chains: List<u32>, links: List<Link<T>>, free: u32 }

pub fn Watchers.new<T: Plain>() -> Watchers<T> { Watchers { chains: [], links: [], free: no_link } }

pub inline fn Watchers.add<T: Plain>(edit self, refuge: u32, watcher: T) {
  @chains.grow_to(refuge + 1, no_link)
  link = Link { watcher, next: @chains[refuge] }
  if @free == no_link {
    @chains[refuge] = u32(@links.size)
    @links.push(link)
  } else {
    @chains[refuge] = @free
    @free = replace(edit @links[@free], link).next
  }
}

// Calls `visit` with each of the refuge's watchers, and forgets them.
pub inline fn Watchers.release<T: Plain>(edit self, refuge: u32, visit: fn(T)) {
  edit chain = @chains.get(refuge) else return
  while chain != no_link {
    at = chain
    visit(@links[at].watcher)
    chain = replace(edit @links[at].next, @free)
    @free = at
  }
}
