import icons { Icon }
import ../rules/weather { Weather }

pub view WeatherIcon(weather: Weather) {
  match weather {
    :sun => <Icon name={icons.sun}/>
    :wind => <Icon name={icons.wind}/>
    :drizzle => <Icon name={icons.cloud_drizzle}/>
    :storm => <Icon name={icons.zap}/>
    :snow => <Icon name={icons.snowflake}/>
  }
}
