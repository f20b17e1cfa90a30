// The project, which is saved in the browser, and all that follows from it.
import storage
import ./files/sample
import ./rules/findings
import ./rules/project { Project }

live store = storage.slot("project", Project.of_sample(sample.district()))

pub live inventory = @store.value.inventory
pub live machines = @inventory.machines
pub live locked = @store.value.locked
pub live limits = @store.value.limits
pub live is_sample = @store.value.is_sample

pub live found = findings.find(@inventory, @locked, @limits)
pub live rule = @found.rules[0]
