// Weighs documents, observations and worker interviews into labor inspection findings.
//
// Parse or build a Form for each visit, check them with `History.of`, and then write either report.
// For a single form, `Inspection.of` will do.

pub module

import ./src/disclosure
import ./src/evidence
import ./src/factory_report
import ./src/factory_verdict
import ./src/form
import ./src/history
import ./src/inspection
import ./src/inspector_report
import ./src/progress
import ./src/ratings
import ./src/recheck
import ./src/remedy
import ./src/verdict

// What the inspector enters.
pub type Form = form.Form
pub type Department = form.Department
pub type Question = form.Question
pub type Remedy = remedy.Remedy
pub type Action = remedy.Action
pub type Days = remedy.Days
pub type Entry = form.Entry
pub type GroupSize = form.GroupSize
pub type Source = evidence.Source
pub type Stance = evidence.Stance
pub type Severity = verdict.Severity
pub type Standard = verdict.Standard
pub type EstablishedWhen = verdict.EstablishedWhen
pub type WidespreadWhen = verdict.WidespreadWhen
pub type Positive = verdict.Positive
pub type Percent = verdict.Percent
pub type SourceKinds = verdict.SourceKinds

// The checked inspection, which identifies workers.
pub type Inspection = inspection.Inspection
pub type Problem = inspection.Problem
pub type NameKind = inspection.NameKind
pub type Issue = inspection.Issue
pub type Order = remedy.Order
pub type Evidence = evidence.Evidence
pub type Verdict = verdict.Verdict
pub type Status = verdict.Status
pub type Scope = verdict.Scope
pub type Rating = verdict.Rating

// The checked visits to one factory, which identify workers too.
pub type History = history.History
pub type Refusal = history.Refusal
pub type Standing = progress.Standing
pub type UnlistedIssue = history.UnlistedIssue
pub type CarriedRating = ratings.CarriedRating
pub type Progress = progress.Progress
pub type Need = recheck.Need

pub fn render_for_inspector(take inspected: Inspection) -> Text {
  inspector_report.render(inspected)
}

pub fn render_history_for_inspector(visits: History) -> Text {
  inspector_report.render_history(visits)
}

// What the factory may see.
pub type FactoryReport = factory_report.FactoryReport
pub type NamesInterviewee = factory_report.NamesInterviewee
pub type Finding = factory_report.Finding
pub type UnlistedFinding = factory_report.UnlistedFinding
pub type FollowUp = progress.FollowUp
pub type FactoryVerdict = factory_verdict.FactoryVerdict
pub type StatedRating = verdict.StatedRating
pub type Breakdown = disclosure.Breakdown
pub type Group = disclosure.Group
pub type Headcount = evidence.Headcount
