// The icons that mean the same thing wherever they're drawn.
import icons { Icon }
import ./span { Hazard }

pub view HazardIcon(hazard: Hazard) {
  match hazard {
    :digging => <Icon name={icons.shovel}/>
    :flooding => <Icon name={icons.droplets}/>
    :old_splice => <Icon name={icons.cable}/>
  }
}
