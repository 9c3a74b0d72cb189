import icons { Icon }

pub view Paws(count: Int) {
  <span class="paws" role="img" aria-label="{count} of 3 paws">
    for paw in 1..=3 {
      <span class.earned={paw <= count}><Icon name={icons.paw_print}/></span>
    }
  </span>
}
