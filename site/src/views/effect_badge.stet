import ../rules/effects { Effect }
import ../words/phrases { effect_text }

pub view EffectBadge(effect: Effect) {
  <span class="badge" class.danger={effect.is_worse()} class.success={effect.is_better()}>
    {effect_text(effect)}
  </span>
}
