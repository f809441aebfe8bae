// Answers the port in old_module.stet, by copying its values to and from the old module's structs.
// The enums on both sides list their cases in the same order.
//
// files: legacy
// cc: -Ilegacy legacy/equip.c
#include "equip.h"
#include "stet.h"

// A Name has no zero byte inside it, so it's a whole C string.
static const char *name_or_null(TextOrNone name) { return name.is_some ? name.value.data : NULL; }

static struct eq_item to_old_item(const Item *item) {
  struct eq_item old = {
    .level = item->level,
    .two_handed = item->kind_ == ItemKind_two_handed,
    .set = name_or_null(item->set),
    .effect_count = item->effects.size,  // The type Effects keeps this within EQ_MAX_EFFECTS.
  };

  for (size_t i = 0; i < item->effects.size; i++) {
    const Effect *effect = &item->effects.data[i];
    old.effects[i] = (struct eq_effect){
      .stat = effect->stat,
      .kind = effect->kind_,
      .amount = effect->amount,
      .when = effect->when,
      .pieces = effect->pieces,
      .group = name_or_null(effect->group),
    };
  }

  return old;
}

// The hero points into `items`, which this fills.
static struct eq_hero to_old_hero(const Character *character, struct eq_item items[EQ_SLOTS]) {
  struct eq_hero hero = {
    .level = character->level,
    .might = character->base.might,
    .agility = character->base.agility,
    .vigor = character->base.vigor,
    .wit = character->base.wit,
    .night = character->is_night,
    .wounded = character->is_wounded,
  };

  for (int slot = 0; slot < EQ_SLOTS; slot++) {
    if (!character->gear.data[slot].is_some) continue;
    items[slot] = to_old_item(&character->gear.data[slot].value);
    hero.gear[slot] = &items[slot];
  }

  return hero;
}

static PickList old_module_select(Character character) {
  struct eq_item items[EQ_SLOTS];
  struct eq_hero hero = to_old_hero(&character, items);
  struct eq_active active[EQ_MAX_ACTIVE];
  int count = eq_select(&hero, active);

  PickList picks = {0};
  for (int i = 0; i < count; i++) {
    stet_push(&picks, (Pick){.slot = active[i].slot, .position = active[i].index});
  }

  return picks;
}

static Sheet old_module_sheet(Character character) {
  struct eq_item items[EQ_SLOTS];
  struct eq_hero hero = to_old_hero(&character, items);
  struct eq_active active[EQ_MAX_ACTIVE];
  unsigned char values[EQ_STATS];
  eq_stack(&hero, active, eq_select(&hero, active), values);

  Sheet sheet;
  for (int stat = 0; stat < EQ_STATS; stat++) sheet.values.data[stat] = values[stat];
  return sheet;
}
