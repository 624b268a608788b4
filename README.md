# prefill

A worker that fills application forms by chaining lookups across registries. SPEC.md has the brief.
