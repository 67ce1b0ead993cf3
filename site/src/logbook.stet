// The four flights: what the past ones earned, and the weather for those to come.
import icons { Icon }
import ./flight { Flight, Weather }
import ./game { Game }
import ./words

pub view Logbook(game: Game) {
  <section class="panel" aria-label="Flights">
    <header><h2>"Four flights"</h2> <small>"before the island sinks"</small></header>
    <ol class="flights">
      for index, weather in Weather.all key weather {
        <li aria-current={game.phase != :over and index == game.past_flights.size}>
          <b><WeatherIcon weather={weather}/>{weather.title}</b>
          if game.past_flights.get(index) is some(flight) {
            <Outcome flight={flight}/>
          } else {
            <small>"within {weather.limit} t"</small>
          }
        </li>
      }
    </ol>
  </section>
}

view Outcome(flight: Flight) {
  <small>"{flight.delivered.size} of {flight.load.count()} safe"</small>
  <small>{words.coins(flight.fares())}</small>
  <small>{words.peanuts(flight.gathered)}</small>
}

view WeatherIcon(weather: Weather) {
  match weather {
    :breeze => <Icon name={icons.sun}/>
    :gusts => <Icon name={icons.wind}/>
    :rain => <Icon name={icons.cloud_rain}/>
    :storm => <Icon name={icons.cloud_lightning}/>
  }
}
