// Computes derived features as they were known at each label time.

pub module

must be proved

import ./src/features

pub type Derived = features.Derived

pub type Rolling = features.Rolling

pub type Reading = features.Reading

pub type Raw = features.Raw

pub type Rule = features.Rule

pub type Feature = features.Feature
