// The roads and stops, which the clerk enters in batches.
import json { Json }
import server/http { Request, Response, SignedIn, Staff }
import server/verbs { Verbs }
import /src/names { Name }
import /src/register
import /src/state { database }
import /src/streets { Capacity, Junction, Metres, Road, Stop }
import ./paging { PageWanted }

pub fn add_routes(edit router: http.Router<Text>) {
  router.read("GET /roads", list_roads)
  router.read("GET /stops", list_stops)
  router.with(http.Options { max_body: 1 << 20, cpu: 1s }, group => {
    group.write("POST /roads", save_roads)
    group.write("DELETE /roads/:from/:to", close_road)
    group.write("POST /stops", save_stops)
  })
}

data RoadView is Json { from: Junction, to: Junction, metres: Metres }
data RoadPage is Json { roads: List<RoadView>, next: Text? }

fn list_roads(_: SignedIn<Text>, request: Request, wanted: PageWanted) -> RoadPage {
  database.read(request, state => {
    page = state.roads.all().page(wanted.from, wanted.limit, (road, metres) => {
      RoadView { from: road.from, to: road.to, metres }
    })

    RoadPage { roads: page.items, next: page.next }
  })
}

// `two_way` has no default, since a wrong guess would let a path go against the traffic.
data NewRoad { from: Junction, to: Junction, metres: Metres, two_way: Bool }
  where from != to, "must join two different junctions"

data NewRoads is Json { roads: List<NewRoad> }

fn save_roads(clerk: Staff<Text>, request: Request, new: NewRoads) -> Response {
  var roads = List<(Road, Metres)>()
  for sent in new.roads {
    road = Road { from: sent.from, to: sent.to }
    roads.push((road, sent.metres))
    if sent.two_way { roads.push((road.reversed(), sent.metres)) }
  }

  database.write(request, clerk, (state, _) => {
    register.save_roads(edit state, roads)
    http.empty(204)
  })
}

fn close_road(clerk: Staff<Text>, request: Request, from: Junction, to: Junction) -> Response {
  database.write(request, clerk, (state, _) => {
    register.close_road(edit state, Road { from, to })
    http.empty(204)
  })
}

data StopEntry is Json { junction: Junction, name: Name, neighborhood: Name, capacity: Capacity }
data StopPage is Json { stops: List<StopEntry>, next: Text? }

fn list_stops(_: SignedIn<Text>, request: Request, wanted: PageWanted) -> StopPage {
  database.read(request, state => {
    page = state.stops.all().page(wanted.from, wanted.limit, (junction, stop) => {
      Stop { name, neighborhood, capacity } = stop
      StopEntry { junction, name, neighborhood, capacity }
    })

    StopPage { stops: page.items, next: page.next }
  })
}

data NewStops is Json { stops: List<StopEntry> }

fn save_stops(clerk: Staff<Text>, request: Request, new: NewStops) -> Response {
  database.write(request, clerk, (state, _) => {
    for sent in new.stops {
      StopEntry { junction, name, neighborhood, capacity } = sent
      state.stops.put(junction, Stop { name, neighborhood, capacity })
    }

    http.empty(204)
  })
}
