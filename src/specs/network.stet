// What the claims mean by a message being on its way.
part of network

pub spec fn Network.holds(self, packet: Packet<T>) -> Bool {
  any _, packets in @in_flight {
    any other in packets { identical(other, packet) }
  }
}
