// A medal that has been won, in its own metal. It always stands beside its name.
import icons { Icon }
import ../rules/orders { Medal }

pub view MedalIcon(won: Medal) {
  <Icon name={icons.award} class="medal {won.name}"/>
}
