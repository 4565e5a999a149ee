// Most tests only ask what's done to which key, and leave the identities of loads to the host.

import warmup { Action }

pub type Move<K> = load(K) | preload(K) | unload(K)

pub fn moves<K: Key + Copy + Owned>(actions: [Action<K>]) -> List<Move<K>> {
  actions.map(action => match action {
    :load(load) => Move<K>.load(load.key)
    :preload(load) => Move<K>.preload(load.key)
    :unload(load) => Move<K>.unload(load.key)
  })
}
