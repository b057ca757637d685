// Linear and quadratic discriminant analysis. Given measured examples of several known classes, it
// sorts new specimens and shows what tells the classes apart.
//
//     model = discriminant.fit(examples)
//     verdict = model.classify([6.1, 2.9, 4.7, 1.4])

pub module

part options, checking, choosing, fitting, model, projection, confusion, validation, comparison

import math
import parallel
import unicode
import ./numeric/blend_choice
import ./numeric/blending
import ./numeric/dataset { Dataset }
import ./numeric/density { Density }
import ./numeric/directions
import ./numeric/matrix { Cholesky, Symmetric }
import ./numeric/partial_repeats
import ./numeric/prediction
import ./numeric/repeats
import ./numeric/sample { Sample, without_gaps, worth_of }
import ./numeric/scale { Scale }
import ./numeric/stepwise
import ./numeric/ties
import ./numeric/variables { Variable, standardize, values_of }

// A specimen whose class is known. All examples list the same measurements in the same order.
pub data Example<Label: Key + Copy + Owned> { label: Label, measurements: List<F64> }

// How the classes share their spreads. numeric/blending.stet describes these.
pub type Blend = blending.Blend
pub type Sharing = blending.Sharing
pub type Fraction = blending.Fraction
pub type ExampleCount = blending.ExampleCount
